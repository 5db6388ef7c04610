"""Starts the built server for a script, and calls it."""
import json, os, subprocess, time, urllib.error, urllib.request


def call(method, path, token=None, body=None):
    headers = {"content-type": "application/json"}
    if token:
        headers["authorization"] = f"Bearer {token}"
    data = None if body is None else json.dumps(body, indent=4).encode()
    request = urllib.request.Request(os.environ["URL"] + path, data, headers, method=method)
    try:
        with urllib.request.urlopen(request, timeout=120) as reply:
            return reply.status, reply.read().decode("utf-8-sig")
    except urllib.error.HTTPError as refusal:
        return refusal.code, refusal.read().decode()


def expect(status, *request):
    found, body = call(*request)
    assert found == status, (request[:2], found, body)
    return body


def expect_json(status, *request, parse_float=None):
    return json.loads(expect(status, *request), parse_float=parse_float)


def wait_until_ready(server):
    for _ in range(600):
        assert server.poll() is None, "the server stopped"
        try:
            if call("GET", "/healthz")[0] == 200:
                return
        except OSError:
            pass
        time.sleep(0.1)
    raise TimeoutError("the server didn't start")


def with_server(scene):
    with open("server.log", "w") as log:
        server = subprocess.Popen([os.environ["PROGRAM"]], stdout=log, stderr=log)
        try:
            wait_until_ready(server)
            scene()
        finally:
            server.terminate()
            server.wait()
