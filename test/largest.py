#!/usr/bin/env python3
"""Runs the largest page, packet and rescan through the built server, on real sockets."""
import contextlib
import os
import random
import socket
import subprocess
import time
import zlib
from concurrent.futures import ThreadPoolExecutor

PORT = int(os.environ["PORT"])
PIECE_SIZE = 256 << 10


def start_server():
    server = subprocess.Popen(
        [os.environ["PROGRAM"], "--listen", f"127.0.0.1:{PORT}"],
        env=dict(
            os.environ,
            BRANCH_TOKENS="north:token-of-north-0123456789",
            ANALYST_TOKENS="ann:token-of-ann-0123456789",
        ),
        stdout=subprocess.PIPE,
    )
    assert server.stdout.readline().startswith(b"listening")
    return server


@contextlib.contextmanager
def timed(what):
    began = time.monotonic()
    yield
    print(f"{time.monotonic() - began:6.2f} s  {what}", flush=True)


class Client:
    def __init__(self, account):
        self.socket = socket.create_connection(("127.0.0.1", PORT), timeout=120)
        self.replies = self.socket.makefile("rb")
        assert self.send(f"LOGIN token-of-{account}-0123456789") == []

    def ask(self, line, body=b""):
        self.socket.sendall(line.encode() + b"\n" + body)
        return self.replies.readline().decode().split()

    def send(self, line, body=b""):
        """Returns the words after OK."""
        reply = self.ask(line, body)
        assert reply[:1] == ["OK"], (line[:80], reply)
        return reply[1:]

    def listing(self, line):
        [count] = self.send(line)
        return [self.replies.readline().decode().split() for _ in range(int(count))]

    def upload(self, page, label, image, piece_size=PIECE_SIZE, stop_at=None):
        """Returns the offset that the page resumed from."""
        resumed = int(self.send(f"PAGE {page} {label} {len(image)} {zlib.crc32(image):x}")[0])
        for at in range(resumed, stop_at or len(image), piece_size):
            piece = image[at : at + piece_size]
            self.send(f"PIECE {page} {at} {len(piece)} {zlib.crc32(piece):x}", piece)
        return resumed

    def find_release(self, packet):
        [release] = [number for number, _, name in self.listing("RELEASES 0") if name == packet]
        return release

    def fetch(self, release, document, page):
        size, checksum = self.send(f"FETCH {release} {document} {page}")
        image = self.replies.read(int(size))
        assert zlib.crc32(image) == int(checksum, 16)
        return image


def upload_run(packet, run, labels, connections=32):
    """Each page's image is its label."""

    def upload_share(first):
        client = Client("north")
        for at in range(first, len(labels), connections):
            client.upload(f"{packet} {run} {at + 1}", labels[at], labels[at].encode())

    with ThreadPoolExecutor(connections) as pool:
        list(pool.map(upload_share, range(connections)))


def check_largest_packet():
    forms = [f"{number:064}" for number in range(100)]
    labels = [f"{form}:{page}" for form in forms for page in range(1, 79)]
    fronts, backs = [], []
    for at in range(0, len(labels), 78):
        fronts += ["separator"] + labels[at : at + 78 : 2]
        backs += ["blank"] + labels[at + 1 : at + 78 : 2]
    backs.remove(f"{forms[50]}:40")

    branch = Client("north")
    branch.send("OPEN thick " + " ".join(f"{form}:78" for form in forms))
    with timed("upload 7,999 pages"):
        upload_run("thick", "f", fronts)
        upload_run("thick", "b", backs[::-1])
    with timed("list a run"):
        assert len(branch.listing("RUN thick f")) == 4000
    with timed("fit 4,000 sheets"):
        assert len(branch.send("FIT thick end FLIPPED f:4000 b:3999")) == 4000
    with timed("list the sheets and the rescans"):
        assert len(branch.listing("SHEETS thick")) == 4000
        assert branch.listing("RESCANS thick") == [["replace:2021", "unpaired", f"{forms[50]}:40-40"]]
    with timed("rescan one sheet"):
        upload_run("thick", "r", [f"{forms[50]}:39", f"{forms[50]}:40"], connections=1)
        branch.send("FIT thick replace:2021 DUPLEX r:2")
    with timed("release"):
        assert branch.send("RELEASE thick") == []

    analyst = Client("ann")
    release = analyst.find_release("thick")
    with timed("list the manifest"):
        manifest = analyst.listing(f"MANIFEST {release}")
        assert [line[3] for line in manifest] == labels
    with timed("fetch every 20th page"):
        for document, page, _, label, _, _ in manifest[::20]:
            assert analyst.fetch(release, document, page) == label.encode()


def check_longest_rescan():
    fronts = ["a:1"] + ["unlabeled"] * 3999
    numbers = [str(number) for number in range(1, 12000)]
    place = "replace:" + ",".join(numbers[:7999])

    branch = Client("north")
    branch.send("OPEN long a:1")
    with timed("upload 4,000 one-sided sheets twice, and miss one back"):
        for run in ["f", "f2"]:
            upload_run("long", run, fronts)
        upload_run("long", "b", ["blank"] * 3999)
        upload_run("long", "b2", ["blank"] * 4000)
        upload_run("long", "extra", ["unlabeled", "blank"], connections=1)
    with timed("fit and list 7,999 unpaired sides"):
        assert branch.send("FIT long end FLIPPED f:4000 b:3999") == numbers[:7999]
        assert branch.listing("RESCANS long") == [[place, "unpaired"]]
        assert branch.ask("FIT long end DUPLEX extra:2") == ["ERR", "full"]
    with timed("replace them all, and release"):
        assert branch.send(f"FIT long {place} FLIPPED f2:4000 b2:4000") == numbers[7999:]
        assert branch.send("RELEASE long") == []

    analyst = Client("ann")
    manifest = analyst.listing(f"MANIFEST {analyst.find_release('long')}")
    assert [line[:4] for line in manifest] == [
        ["1", page, "a", label] for page, label in zip(numbers, fronts)
    ]


def check_longest_one_sided_rescan():
    fronts = ["a:1"] + ["unlabeled"] * 3999

    branch = Client("north")
    branch.send("OPEN sided a:1")
    with timed("upload 4,000 sheets with one front missed, and each side again"):
        upload_run("sided", "f", fronts[:-1])
        upload_run("sided", "b", ["blank"] * 4000)
        upload_run("sided", "b2", ["unlabeled"] * 4000)
        upload_run("sided", "f2", fronts)
    numbers = branch.send("FIT sided end FLIPPED f:3999 b:4000")
    with timed("rescan the backs of 7,999 unpaired sides, which pairs none of them"):
        numbers = branch.send(f"FIT sided replace:{','.join(numbers)} BACKS b2:4000")
        assert numbers == [str(number) for number in range(8000, 15999)]
    with timed("rescan their fronts, and release"):
        assert len(branch.send(f"FIT sided replace:{','.join(numbers)} FRONTS f2:4000")) == 4000
        assert branch.send("RELEASE sided") == []

    analyst = Client("ann")
    manifest = analyst.listing(f"MANIFEST {analyst.find_release('sided')}")
    assert [line[3] for line in manifest] == ["a:1"] + ["unlabeled"] * 7999


def check_most_covers():
    names = [f"{number:064}" for number in range(2000)]
    fronts = [label for name in names for label in [f"cover={name}:1", "unlabeled"]]
    backs = fronts[:2001] + fronts[2002:]
    fronts[1], backs[1] = "a:1", "blank"

    branch = Client("north")
    branch.send("OPEN covers a:1")
    with timed("upload 2,000 covers and their documents, and miss one back"):
        upload_run("covers", "f", fronts)
        upload_run("covers", "b", backs[::-1])
        upload_run("covers", "r", ["unlabeled", "unlabeled"], connections=1)
    with timed("fit them"):
        assert len(branch.send("FIT covers end FLIPPED f:4000 b:3999")) == 4000
    with timed("list the rescans"):
        assert branch.listing("RESCANS covers") == [["replace:2002", "unpaired"]]
    with timed("rescan one sheet, and release"):
        branch.send("FIT covers replace:2002 DUPLEX r:2")
        assert branch.send("RELEASE covers") == []

    analyst = Client("ann")
    with timed("list the manifest"):
        manifest = analyst.listing(f"MANIFEST {analyst.find_release('covers')}")
        assert [line[2] for line in manifest] == ["a"] + [f"*{name}" for name in names[1:] for _ in "fb"]


def check_longest_document():
    branch = Client("north")
    branch.send("OPEN counted a:1")
    with timed("upload a cover that counts 3,999 sheets, and one sheet too few"):
        upload_run("counted", "f", ["cover=x:3999", "a:1"] + ["unlabeled"] * 3997)
        upload_run("counted", "b", ["blank"] * 3998 + ["cover=x:3999"])
        upload_run("counted", "r", ["unlabeled", "blank"], connections=1)
    with timed("fit them, list the miscount, add the sheet and release"):
        numbers = branch.send("FIT counted end FLIPPED f:3999 b:3999")
        assert branch.listing("RESCANS counted") == [["replace:" + ",".join(numbers), "miscount"]]
        assert branch.send("FIT counted end DUPLEX r:2") == ["4000"]
        assert branch.send("RELEASE counted") == []


def check_most_other_forms():
    required = [f"{number:064}" for number in range(100)]
    others = [f"{number:064}" for number in range(100, 4098)]
    fronts = ["cover=x:3999", f"{required[0]}:1"] + [f"{form}:1" for form in others]
    backs = ["cover=x:3999", f"{required[0]}:2"] + [f"{form}:2" for form in others]

    branch = Client("north")
    branch.send("OPEN mixed " + " ".join(f"{form}:3" for form in required))
    with timed("upload 3,999 forms under one cover, and miss one back"):
        upload_run("mixed", "f", fronts)
        upload_run("mixed", "b", backs[::-1][1:])
        upload_run("mixed", "b2", backs[2:][::-1])
        upload_run("mixed", "r", [f"{required[0]}:3", "blank"], connections=1)
    with timed("fit them, which pairs only the cover and the required form"):
        unpaired = branch.send("FIT mixed end FLIPPED f:4000 b:3999")[2:]
        assert len(unpaired) == 2 * 3998 - 1
    with timed("rescan the backs"):
        numbers = branch.send(f"FIT mixed replace:{','.join(unpaired)} BACKS b2:3998")
    with timed("list a missing page that brings in all the other forms"):
        line = ["replace:" + ",".join(numbers), "missing", f"{required[0]}:3-3"]
        assert branch.listing("RESCANS mixed") == [line]
    with timed("put that page in, and list the cover's line"):
        numbers[:1] = branch.send(f"FIT mixed replace:{numbers[0]} DUPLEX r:2")
        assert branch.listing("RESCANS mixed") == [["replace:1,2," + ",".join(numbers), "separator"]]


server = start_server()
try:
    image = random.Random(1).randbytes(32 << 20)
    branch = Client("north")
    branch.send("OPEN heavy deed:1")
    with timed("upload half of a 32 MiB page, and kill the server"):
        branch.upload("heavy d 1", "deed:1", image, stop_at=16 << 20)
        server.kill()
        server.wait()

    server = start_server()
    branch = Client("north")
    with timed("resume, release and fetch it"):
        assert branch.upload("heavy d 1", "deed:1", image) == 16 << 20
        branch.upload("heavy d 2", "blank", b"nothing")
        branch.send("FIT heavy end DUPLEX d:2")
        assert branch.send("RELEASE heavy") == []
        analyst = Client("ann")
        assert analyst.fetch(analyst.find_release("heavy"), 1, 1) == image

    branch.send("OPEN refed deed:1")
    with timed("upload a 32 MiB page in the smallest pieces"):
        branch.upload("refed d 1", "deed:1", image, piece_size=4096)
    with timed("start that page again"):
        assert branch.upload("refed d 1", "deed:1", b"another image") == 0

    check_largest_packet()
    check_longest_rescan()
    check_longest_one_sided_rescan()
    check_most_covers()
    check_longest_document()
    check_most_other_forms()
    server.terminate()
    assert server.wait(20) == 0
finally:
    server.kill()
