# Starts the built server for the scripts in this folder, and talks to it over real sockets.
# The test runner sets PROGRAM and PORT, and starts each script in an empty folder.
import os, resource, socket, struct, subprocess, tempfile

PORT = int(os.environ["PORT"])


class Server:
    """Runs for the length of a `with` block. With no data folder, it gets a new, empty one."""

    def __init__(self, speed=1000, data=None, max_files=None):
        data = data or tempfile.mkdtemp(dir=".")
        self.command = [os.environ["PROGRAM"], "--port", str(PORT), "--speed", str(speed), "--data", data]
        self.max_files = max_files

    def __enter__(self):
        self.start()
        return self

    def __exit__(self, *_):
        self.kill()

    def start(self):
        limit_files = lambda: resource.setrlimit(resource.RLIMIT_NOFILE, (self.max_files, self.max_files))
        self.process = subprocess.Popen(
            self.command, stdout=subprocess.PIPE, preexec_fn=limit_files if self.max_files else None
        )
        if not self.process.stdout.readline().startswith(b"listening"):
            self.kill()
            raise AssertionError("the server didn't start")

    def kill(self):
        self.process.kill()
        self.process.wait()

    def stop_cleanly(self):
        self.process.terminate()
        assert self.process.wait(10) == 0, "the server didn't stop cleanly"


class Client:
    def __init__(self, timeout=60):
        self.socket = socket.create_connection(("127.0.0.1", PORT), timeout=timeout)
        self.lines = self.socket.makefile()

    def write(self, text):
        self.socket.sendall(text.encode())

    def read(self):
        return self.lines.readline().rstrip("\n")

    def send(self, request):
        """Returns the first line of the reply."""
        self.write(request + "\n")
        return self.read()

    def do(self, *requests):
        """Each request has to be accepted. Returns the first line of the last reply."""
        for request in requests:
            reply = self.send(request)
            assert reply.startswith("OK"), f"{request[:40]} gave {reply}"
        return reply

    def listing(self, request):
        return [self.read() for _ in range(int(self.do(request).split()[1]))]

    def rows(self, request):
        return [line.split() for line in self.listing(request)]

    def close_sending_side(self):
        self.socket.shutdown(socket.SHUT_WR)

    def close(self):
        self.lines.close()
        self.socket.close()

    def reset(self):
        self.socket.setsockopt(socket.SOL_SOCKET, socket.SO_LINGER, struct.pack("ii", 1, 0))
        self.close()
