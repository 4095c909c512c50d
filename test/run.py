#!/usr/bin/env python3
"""Runs the built server on real sockets, with large tables, many devices and costly words."""
import contextlib
import itertools
import json
import os
import pathlib
import random
import resource
import select
import socket
import subprocess
import time
import unicodedata

PORT = int(os.environ["PORT"])
LARGEST_DATAGRAM = 65_507
HEADERS = {
    "slots": "slot,required,default",
    "stems": "stem,form,gloss,when,classes",
    "affixes": "slot,meaning,form,gloss,when",
    "rules": "rule,left,right,becomes,before,left_piece",
    "forms": "word,stem,meanings,speaker",
    "letters": "letter,plain",
}
VOWELS = "aeiouv"
TONES = ["", "\u0301", "\u0300", "\u0302"]
TONED_VOWELS = [vowel + tone for vowel in VOWELS for tone in TONES]
CONSONANTS = "bfhkmnprstwz"
CLASSES = [f"class{n}" for n in range(28)]


@contextlib.contextmanager
def server(*options, **rows):
    folder = pathlib.Path("tables")
    folder.mkdir(exist_ok=True)
    for name, header in HEADERS.items():
        (folder / f"{name}.csv").write_text("\n".join([header, *rows.get(name, [])]))

    command = [os.environ["PROGRAM"], "--listen", f"127.0.0.1:{PORT}", "--tables", folder]
    with subprocess.Popen([*command, *options], stdout=subprocess.PIPE, text=True) as process:
        try:
            assert process.stdout.readline() == f"listening on 127.0.0.1:{PORT}\n"
            yield
            process.terminate()
            assert process.wait(10) == 0
        finally:
            process.kill()


@contextlib.contextmanager
def within(seconds):
    start = time.monotonic()
    yield
    taken = time.monotonic() - start
    assert taken < seconds, f"that took {taken:.1f} s"


class Device:
    def __init__(self, number):
        self.socket = socket.socket(socket.AF_INET, socket.SOCK_DGRAM)
        self.socket.bind((f"127.0.0.{number + 1}", 0))
        self.socket.connect(("127.0.0.1", PORT))
        self.socket.settimeout(30)

    def send(self, **request):
        self.max_bytes = request.get("max_bytes", 1400)
        self.socket.send(json.dumps(request).encode())

    def receive(self):
        datagram = self.socket.recv(1 << 16)
        assert len(datagram) <= self.max_bytes
        return json.loads(datagram)

    def ask(self, **request):
        self.send(**request)
        return self.receive()

    def count_waiting_replies(self):
        count = 0
        while select.select([self.socket], [], [], 0)[0]:
            self.receive()
            count += 1
        return count

    def all_analyses(self, word):
        return self.all_results(analyze=word)

    def all_results(self, **request):
        results = []
        while True:
            page = self.ask(**request, skip=len(results), max_bytes=LARGEST_DATAGRAM)
            assert page.get("results") and "incomplete" not in page, (request, page)
            results += page["results"]
            assert len(results) + page["omitted"] == page["total"]
            if page["omitted"] == 0:
                return results


def numbered(name, count, size):
    return {f"{name}{n}": size for n in range(count)}


# Each of these has a language's slots in order, with the number of meanings in each.
UP_TO_THE_STEM = numbered("prefix", 7, size=2) | {"person": 70, "stem": 0}
FULL_VERB = UP_TO_THE_STEM | {"aspect": 5} | numbered("suffix", 4, size=5)
FULL_VERB |= {"tense": 7, "clitic": 10}


class Language:
    """Draws a large language's rows and requests. Its names are like s3 and tense.3."""

    REQUIRED = ["person", "stem", "aspect", "tense"]

    def __init__(self, rng, sizes, consonants=CONSONANTS):
        self.rng, self.sizes, self.consonants = rng, sizes, consonants

    def sounds(self, count, between=None):
        """Returns this many consonants, with a vowel between them and perhaps one at each end."""
        start, end = (self.rng.choice(["", self.rng.choice(VOWELS)]) for _ in range(2))
        vowel = between or self.rng.choice(VOWELS)
        return start + vowel.join(self.rng.choices(self.consonants, k=count)) + end

    def slots(self):
        return [f"{slot},{'yes' if slot in self.REQUIRED else 'no'}" for slot in self.sizes]

    def affixes(self, rows):
        """For each of a slot's meanings, `rows(slot)` gives the form and `when` of each row."""
        return [
            f"{slot},{slot}.{n},{form},gloss,{when}"
            for slot, size in self.sizes.items()
            for n in range(size)
            for form, when in rows(slot)
        ]

    def whens(self, labels):
        """Returns two conditions, and then a blank one for any other word."""
        return self.rng.sample(labels, 2) + [""]

    def meanings(self, chance=None):
        """Fills every slot, or else the required ones and each other with this chance."""
        slots = [
            slot
            for slot in self.sizes
            if chance is None or slot in self.REQUIRED or self.rng.random() < chance
        ]
        slots.remove("stem")
        return [f"{slot}.{self.rng.randrange(self.sizes[slot])}" for slot in slots]


def stems_in_classes(count, form):
    return [f"s{n},{form(n)},gloss,,{CLASSES[n % len(CLASSES)]}" for n in range(count)]


def drop_before_another(sounds):
    """Returns the rule that any of these sounds drops before any of them."""
    return f"drop,{' '.join(sounds)},,,{' '.join(sounds)}"


def a_class_uses_a_whole_dictionary():
    rng = random.Random(1)
    language = Language(rng, UP_TO_THE_STEM | numbered("suffix", 4, size=6) | {"tense": 5})

    # These have just the sounds that the rules change.
    def syllables(count):
        start = rng.choice(["", "", "a", "e"])
        return start + "".join(rng.choice("bfprz") + rng.choice("aeiou") for _ in range(count))

    with server(
        slots=language.slots(),
        stems=[f"s{n},{syllables(3)},gloss,tense.{t}" for n in range(10_000) for t in range(5)],
        affixes=language.affixes(lambda slot: [(syllables(2), "")]),
        rules=[f"merge,{v},{c},{c}{c}," for v in "iou" for c in "bfprz"] + ["drop,a e i o u,,,a e"],
        forms=[
            f"{syllables(6)},s{n % 10_000},person.{n % 70} !tense,Speaker" for n in range(50_000)
        ],
    ):
        devices = [Device(n) for n in range(100)]
        for n, device in enumerate(devices):
            device.send(id=n, build=f"s{n * 100}", meanings=language.meanings(0.3), max_bytes=4000)
        replies = [device.receive() for device in devices]

        for n, (device, reply) in enumerate(zip(devices, replies)):
            [form] = reply["results"]
            assert reply["id"] == n and f"s{n * 100}" in [piece["name"] for piece in form["pieces"]]
            assert form in device.all_analyses(form["word"])
            assert form | {"match": "exact"} in device.all_results(find=form["word"])

        longest = "a" * (LARGEST_DATAGRAM - len('{"analyze": ""}'))
        assert devices[0].ask(analyze=longest) == {"total": 0, "omitted": 0, "results": []}
        assert devices[0].ask(build=longest) == {"error": "unknown_stem"}
        assert devices[0].ask(find=longest + "aaa") == {"total": 0, "omitted": 0, "results": []}


def short_affixes_vary_by_class_and_meaning():
    rng = random.Random(1)
    language = Language(rng, FULL_VERB)
    labels = CLASSES + [f"{slot}.{n}" for slot in ["person", "aspect", "tense"] for n in range(5)]

    def short_form(when):
        chance = rng.random()
        if when and chance < 0.1:
            return ""
        return rng.choice(VOWELS) if chance > 0.85 else language.sounds(rng.choice([1, 1, 2]), "a")

    def rows(slot):
        whens = CLASSES if slot == "aspect" else language.whens(labels)
        return [(short_form(when), when) for when in whens]

    with server(
        slots=language.slots(),
        stems=stems_in_classes(2000, lambda n: language.sounds(rng.randint(2, 4), "a")),
        affixes=language.affixes(rows),
        rules=[drop_before_another(VOWELS)],
    ):
        device = Device(0)
        for n in range(50):
            meanings = language.meanings(0.15)
            [form] = device.ask(build=f"s{n}", meanings=meanings, max_bytes=4000)["results"]
            assert form in device.all_analyses(form["word"])


def a_learner_leaves_out_every_mark():
    rng = random.Random(1)
    language = Language(rng, FULL_VERB, CONSONANTS + "ʔ")

    def marked(sounds):
        marks = [tone + length for tone in TONES for length in ["", "", ":"]]
        return "".join(c + rng.choice(marks) if c in VOWELS else c for c in sounds)

    def plain(word):
        letters = unicodedata.normalize("NFD", word)
        return "".join(c for c in letters if not unicodedata.combining(c) and c not in "ʔ:")

    # An affix's rows differ only in their marks, as do the sounds that a class's rules change.
    def rows(slot):
        sounds = language.sounds(rng.choice([0, 1, 1, 2]))
        whens = CLASSES if slot == "aspect" else language.whens(CLASSES)
        return [(marked(sounds), when) for when in whens]

    with server(
        slots=language.slots(),
        stems=stems_in_classes(10_000, lambda n: marked(language.sounds(2 + n % 3))),
        affixes=language.affixes(rows),
        rules=[f"tone,{v[0]},,{v},,{name}" for v, name in zip(TONED_VOWELS, CLASSES)]
        + [f"merge,{' '.join(TONED_VOWELS)},{v},{v}" for v in TONED_VOWELS],
        letters=["ʔ,", ":,"],
    ):
        device = Device(0)
        for n in range(50):
            meanings = language.meanings(0.15)
            [form] = device.ask(build=f"s{n}", meanings=meanings, max_bytes=4000)["results"]
            typed = plain(form["word"])
            form["match"] = "exact" if typed == form["word"] else "loose"

            page = device.ask(find=typed, max_bytes=LARGEST_DATAGRAM)
            assert page.get("results") and "incomplete" not in page, (typed, page)
            assert all(plain(result["word"]) == typed for result in page["results"])
            assert form in device.all_results(find=typed, stem=f"s{n}", meanings=meanings)


def a_learner_leaves_out_glottal_stops(seed):
    rng = random.Random(seed)
    sizes = UP_TO_THE_STEM | numbered("suffix", 8, size=5) | {"tense": 7}
    language = Language(rng, sizes, CONSONANTS + "ʔ")

    # A bare ʔ is forgiven, and makes the consonant before it drop.
    def affix():
        return "ʔ" if rng.random() < 0.05 else language.sounds(rng.choice([1, 2, 2]))

    with server(
        slots=language.slots(),
        stems=stems_in_classes(3000, lambda n: language.sounds(2 + n % 3)),
        affixes=language.affixes(lambda slot: [(affix(), w) for w in language.whens(CLASSES)]),
        rules=[drop_before_another(language.consonants), drop_before_another(TONED_VOWELS)],
        letters=["ʔ,"],
    ):
        device = Device(0)
        for n in range(10):
            meanings = language.meanings(0.15)
            [form] = device.all_results(build=f"s{n}", meanings=meanings)
            typed = form["word"].replace("ʔ", "")
            form["match"] = "exact" if typed == form["word"] else "loose"

            page = device.ask(find=typed)
            assert page.get("total") and "incomplete" not in page, (typed, page)
            assert form in device.all_results(find=typed, stem=f"s{n}", meanings=meanings)


def each_stem_has_its_own_aspects():
    stems = itertools.product(*["bfkmnprstz", "aeiou"] * 2, "bfkmnprstz")
    forms = ["", "a", "e", "i", "o"]
    aspects = [f"aspect,a{n},{forms[(n + i) % 5]},g,v{i}" for n in range(5) for i in range(10_000)]
    with server(
        slots=["stem,yes", "aspect,yes", "repetition,no", "tense,yes"],
        stems=[f"v{i},{''.join(stem)},gloss" for i, stem in zip(range(10_000), stems)],
        affixes=aspects + ["repetition,again,i,gloss", "tense,past,ef,gloss"],
        rules=[drop_before_another(TONED_VOWELS)],
    ):
        device = Device(0)
        for stem, word in [("v0", "bababef"), ("v9999", "muzuzef")]:
            [form] = device.all_results(build=stem, meanings=["a0", "past"])
            assert form["word"] == word

            names = [[p["name"] for p in each["pieces"]] for each in device.all_analyses(word)]
            assert sorted(names[:5]) + sorted(names[5:]) == [
                [stem, f"a{n}", *again, "past"] for again in [[], ["again"]] for n in range(5)
            ]
            assert len(device.all_results(find=word)) == 10


def an_affix_has_any_number_of_rows(slot, when):
    """Each of the slot's meanings has a row for every stem, which `when` picks by its number."""
    rng = random.Random(slot)
    sizes = {"prefix": 2, "person": 5, "stem": 0, "aspect": 5, "suffix": 5, "tense": 5}
    language = Language(rng, sizes)

    def affix():
        return rng.choice(["", *VOWELS]) if rng.random() < 0.8 else language.sounds(1)

    def rows(name):
        whens = [when.format(n) for n in range(10_000)] if name == slot else [""]
        return [(affix(), each) for each in whens]

    with server(
        slots=language.slots(),
        stems=[f"s{n},{language.sounds(2 + n % 3)},gloss" for n in range(10_000)],
        affixes=language.affixes(rows),
        rules=[drop_before_another(TONED_VOWELS)],
    ):
        device = Device(0)
        with within(seconds=15):  # At their limit, these 40 lookups would take 80.
            for stem in rng.sample(range(10_000), 20):
                [form] = device.all_results(build=f"s{stem}", meanings=language.meanings())
                assert form in device.all_analyses(form["word"])
                assert form | {"match": "exact"} in device.all_results(find=form["word"])


def a_stem_alone_gets_every_default():
    count = 1000  # Their pieces nearly fill the largest reply.
    with server(
        slots=["stem,yes"] + [f"s{n},yes,m{n}" for n in range(count)],
        stems=["sleep,zub,gloss"],
        affixes=[f"s{n},{name}{n},{form},g" for n in range(count) for name, form in ["ma", "no"]],
    ):
        device = Device(0)
        [form] = device.all_results(build="sleep")
        assert form["word"] == "zub" + "a" * count
        assert [form] == device.all_results(build="sleep", meanings=[f"m{n}" for n in range(count)])

        [form] = device.all_results(build="sleep", meanings=[f"n{n}" for n in range(0, count, 2)])
        assert form["word"] == "zub" + "oa" * (count // 2)


# Any of 40 slots can add an a, so a word that ends in 20 of them has 10^11 analyses.
ALIKE_SLOTS = {
    "slots": ["stem,yes"] + [f"slot{n},no" for n in range(40)],
    "stems": ["sleep,zub,gloss"],
    "affixes": [f"slot{n},m{n},a,gloss" for n in range(40)],
}
COSTLY_WORD = "zub" + "a" * 20


def a_costly_word_holds_nobody_up():
    with server(**ALIKE_SLOTS):
        costly, other = Device(0), Device(1)
        refusal = costly.ask(id=1, analyze=COSTLY_WORD)
        assert (refusal["id"], refusal["error"]) == (1, "too_complex")

        assert len(other.all_analyses("zubaa")) == 40 * 39 // 2
        assert other.ask(analyze="fub" + "a" * 20)["total"] == 0

        # Most of these are still waiting when the server is told to stop.
        for _ in range(200):
            costly.send(analyze=COSTLY_WORD)
        assert other.ask(analyze="zub")["total"] == 1
        assert costly.count_waiting_replies() < 20


def a_speaker_is_heard_however_many_readings_there_are():
    forms = [f"{COSTLY_WORD},sleep,m0,A", f"{COSTLY_WORD},sleep,m1,B", "zubaa,sleep,m2,A"]
    with server(**ALIKE_SLOTS, forms=forms):
        device = Device(0)
        for skip, speakers in enumerate([["A", "B"], ["B"], []]):
            page = device.ask(id=1, analyze=COSTLY_WORD, skip=skip)
            assert [form["speaker"] for form in page.get("results", [])] == speakers, page
            del page["results"]
            assert page == {"id": 1, "total": 2, "omitted": 0, "incomplete": True}

        assert device.ask(analyze=COSTLY_WORD + "a")["error"] == "too_complex"

        page = device.ask(analyze="zubaa")
        assert page["results"][0]["speaker"] == "A"
        assert page["total"] == 781 and "incomplete" not in page

        page = device.ask(find=COSTLY_WORD.replace("a", "á"), meanings=["m1"])
        assert [(form["speaker"], form["match"]) for form in page["results"]] == [("B", "loose")]
        assert page["total"] == 1 and page["incomplete"] is True
        assert device.ask(find=COSTLY_WORD, meanings=["m2"])["error"] == "too_complex"


def a_costly_word_from_many_speakers_is_sent_in_pages():
    speakers = [f"Speaker {n}" for n in range(50_000)]
    with server(**ALIKE_SLOTS, forms=[f"{COSTLY_WORD},sleep,m0,{name}" for name in speakers]):
        device = Device(0)
        for skip, max_bytes in [(0, 512), (40_000, LARGEST_DATAGRAM)]:
            page = device.ask(analyze=COSTLY_WORD, skip=skip, max_bytes=max_bytes)
            sent = [form["speaker"] for form in page["results"]]
            assert sent and sent == speakers[skip : skip + len(sent)]
            assert page["incomplete"] is True
            assert page["total"] == 50_000 == skip + len(sent) + page["omitted"]


def a_flood_holds_nobody_up(addresses):
    with server(**ALIKE_SLOTS):
        other, *costly = [Device(n) for n in range(1 + addresses)]
        for n in range(2000):
            costly[n % addresses].send(analyze=COSTLY_WORD)
            if n % 20 == 0:
                time.sleep(0.005)  # Otherwise the kernel would drop most of them.

        other.socket.settimeout(5)
        assert other.ask(analyze="zub")["total"] == 1


def a_stranger_holds_nobody_up():
    with server("--allow", "127.0.0.1/32", **ALIKE_SLOTS):
        device, stranger = Device(0), Device(1)
        with within(seconds=3):
            for _ in range(50):
                for _ in range(100):
                    stranger.send(analyze="zub")
                assert device.ask(analyze="zub")["total"] == 1

        assert stranger.count_waiting_replies() == 0


def a_backlog_is_dropped_after_ten_seconds():
    with server(**ALIKE_SLOTS):
        device = Device(0)
        for _ in range(200):  # Together these would take minutes.
            device.send(analyze=COSTLY_WORD)
            time.sleep(0.001)

        time.sleep(11)
        assert 0 < device.count_waiting_replies() < 200
        assert device.ask(id=1, analyze="zub")["id"] == 1
        time.sleep(1)
        assert device.count_waiting_replies() == 0


# This common limit on open files mustn't shrink the server's pool of workers.
resource.setrlimit(resource.RLIMIT_NOFILE, (1024, 1024))

a_class_uses_a_whole_dictionary()
short_affixes_vary_by_class_and_meaning()
a_learner_leaves_out_every_mark()
for seed in range(4):
    a_learner_leaves_out_glottal_stops(seed)
each_stem_has_its_own_aspects()
an_affix_has_any_number_of_rows("person", when="s{0}")
an_affix_has_any_number_of_rows("aspect", when="tense s{0}")
a_stem_alone_gets_every_default()
a_costly_word_holds_nobody_up()
a_speaker_is_heard_however_many_readings_there_are()
a_costly_word_from_many_speakers_is_sent_in_pages()
a_flood_holds_nobody_up(addresses=1)
a_flood_holds_nobody_up(addresses=2)
a_stranger_holds_nobody_up()
a_backlog_is_dropped_after_ten_seconds()
