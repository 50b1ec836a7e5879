# A device and a desk on real sockets, for the scripts in this folder. Each serves on the loopback
# address until its script ends, at any free port unless it's given one.
import email
import email.policy
import http.server
import json
import threading
import time

LAP = 65536


class Request(http.server.BaseHTTPRequestHandler):
    protocol_version = "HTTP/1.1"

    def read_body(self):
        return self.rfile.read(int(self.headers["Content-Length"]))

    def reply(self, status, body=b"", headers={}):
        self.send_response(status)
        for name, value in {"Content-Length": len(body), **headers}.items():
            self.send_header(name, value)
        self.end_headers()
        self.wfile.write(body)

    def log_message(self, *_):
        pass


def serve(port, method, answer, one_at_a_time=False):
    """Passes each request with that method to `answer`, and returns the server's URL."""
    handler = type("Handler", (Request,), {f"do_{method}": lambda request: answer(request)})

    # A plain HTTPServer serves one connection at a time, for as long as its caller keeps it open.
    kind = http.server.HTTPServer if one_at_a_time else http.server.ThreadingHTTPServer
    server = kind(("127.0.0.1", port), handler)
    threading.Thread(target=server.serve_forever, daemon=True).start()
    return f"http://127.0.0.1:{server.server_port}"


class Device:
    """Serves a log, given as its records' true counts. By default it has 12, and rolls over."""

    def __init__(
        self,
        log=range(65530, 65542),
        page_size=4,
        overlap=0,
        members_of=lambda count: {"event": f"e{count}"},
        one_at_a_time=False,
        port=0,
    ):
        self.page_size, self.overlap, self.members_of = page_size, overlap, members_of
        self.arrivals = []  # when each request came
        self.scripted = {}
        self.set_log(log)
        self.url = serve(port, "GET", self.answer, one_at_a_time)

    def set_log(self, log):
        self.log = log
        self.positions = {count % LAP: position for position, count in enumerate(log)}

    def script(self, answer, after=0):
        """Has `answer` deal with one request in place of a page, once `after` more have come."""
        self.scripted[len(self.arrivals) + after] = answer

    def answer(self, request):
        answer = self.scripted.get(len(self.arrivals), self.serve_page)
        self.arrivals.append(time.monotonic())
        answer(request)

    def serve_page(self, request):
        after = request.path.partition("?after=")[2]
        start = self.positions[int(after)] + 1 if after else 0
        page = self.log[max(start - self.overlap, 0) : start + self.page_size]
        records = [{"seq": count % LAP, **self.members_of(count)} for count in page]
        request.reply(200, json.dumps({"newest": self.log[-1] % LAP, "records": records}).encode())


class Desk:
    """Files each upload, and confirms it. A desk that does something else overrides `answer`."""

    def __init__(self, port=0):
        self.tries = 0
        self.uploads = []  # each one's path, headers and body
        self.url = serve(port, "POST", self.count_and_answer)

    def count_and_answer(self, request):
        self.tries += 1
        self.answer(request)

    def answer(self, request):
        self.uploads.append((request.path, request.headers, request.read_body()))
        request.reply(201, b"{}")


def parts_of(headers, body):
    """Reads an upload with Python's own form parser, and returns each part's bytes by its name."""
    head = f"Content-Type: {headers['Content-Type']}\r\n\r\n".encode()
    form = email.message_from_bytes(head + body, policy=email.policy.HTTP)
    assert not form.defects, form.defects
    return {
        part.get_param("name", header="content-disposition"): part.get_payload(decode=True)
        for part in form.iter_parts()
    }
