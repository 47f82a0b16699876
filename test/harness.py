"""What the scripts share: running the built server, and calling it as the administrator."""
import contextlib, http.client, json, os, subprocess, time

ADMIN = "the-token-for-this-script"


def call(method, path, body=None, status=200):
    connection = http.client.HTTPConnection("127.0.0.1", int(os.environ["PORT"]), timeout=120)
    headers = {"authorization": f"Bearer {ADMIN}", "content-type": "application/json"}
    connection.request(method, path, None if body is None else json.dumps(body), headers)
    reply = connection.getresponse()
    text = reply.read()
    connection.close()
    assert reply.status == status, (method, path, reply.status, text[:300])
    return json.loads(text) if text else None


def timed(label, *request):
    began = time.monotonic()
    reply = call(*request)
    print(f"{label}: {time.monotonic() - began:.2f} s", flush=True)
    return reply


def sql(statements):
    """Runs these on the server's database, for rows that are too many to add by requests."""
    command = ["psql", "--no-psqlrc", "-qAt", "-d", os.environ["DATABASE_URL"], "-c", statements]
    return subprocess.run(command, check=True, stdout=subprocess.PIPE, text=True).stdout.strip()


def wait_until_up():
    for _ in range(600):
        try:
            return call("GET", "/places")
        except ConnectionError:
            time.sleep(0.1)
    raise SystemExit("the server didn't start")


@contextlib.contextmanager
def server():
    with open("server.log", "w") as log:
        process = subprocess.Popen([os.environ["PROGRAM"]], env={**os.environ, "ADMIN_TOKEN": ADMIN}, stderr=log)
        try:
            wait_until_up()
            yield
        finally:
            process.terminate()
            process.wait()
