#!/usr/bin/env python3
"""Plays the built game through pipes, and feeds it input that no player would type."""
import os
import subprocess

PROGRAM = os.environ["PROGRAM"]


def play_by_hints(arguments):
    """Wins a game by asking whatever the hints suggest, reading each reply before going on."""
    with subprocess.Popen(
        [PROGRAM, *arguments], stdin=subprocess.PIPE, stdout=subprocess.PIPE, text=True
    ) as game:

        def paragraph():
            lines = []
            while line := game.stdout.readline().rstrip("\n"):
                assert len(line) < 80, line
                lines.append(line)
            assert lines, "the game ended early"
            return " ".join(lines)

        def say(line):
            print(line, file=game.stdin, flush=True)
            return paragraph()

        title = paragraph()
        while not (opening := paragraph()).startswith("A chain of"):
            pass
        links = int(opening.split()[3])

        for _ in range(3 * links):
            _, is_question, question = say("hint").partition("Try asking: ")
            if is_question and say(question).endswith(f"{links} of {links} links."):
                break
        else:
            raise AssertionError(f"the hints didn't solve {title}")
        assert paragraph().startswith("You've solved it"), title
        assert game.wait(timeout=10) == 0


def survives(line):
    """Checks that the game still answers after this line."""
    played = subprocess.run(
        [PROGRAM, "--story", "2"],
        input=line + b"\nIs a ladder a tool?",
        capture_output=True,
        timeout=30,
        check=True,
    )
    assert played.stdout.endswith(b"\nYes.\n\n"), line[:40]
    assert b"\x1b" not in played.stdout


play_by_hints([])
for number in [*range(200), -(2**63), 2**63 - 1]:
    play_by_hints([f"--story={number}"])

survives(b"\xff\xfe \x00 \x1b[2J")
survives(b"did \x1b[2J")
survives(b"x" * 1_000_000)
survives(b"did the cook " + b"have " * 200_000)
survives(b"did the cook sleep" + b" in the duchess's car" * 50_000)
survives(b"did the cook think " * 50_000)
survives(b"did " + b"the cook, " * 50_000 + b"or the maid sleep")
survives(b"did the cook " + b"sleep and " * 20_000 + b"fall")
survives(b"did the cook " + b"touch the crowbar and then " * 20_000 + b"fall")
survives(b"did someone " + b"touch the crowbar and then " * 2_000 + b"turn the statue")
survives(b"did the cook " + b"go and " * 50_000 + b"sleep")
survives(b"did the cook " + b"try and " * 50_000 + b"sleep")
survives(b"did the cook drop the hammer on the statue" + b" and crack it" * 20_000)
survives(b"did the hammer " + b"crack the statue " * 20_000 + b"and the cat escape")
survives(b"did the cook " + b"sleep " * 20_000 + b"or fall")
survives(b"did anyone other than " + b"the cook or " * 10_000 + b"the maid sleep")
survives(b"did anything other than the car fall" + b" in the duchess's car" * 2_000)
survives(b"did " + b"anyone other than " * 50_000 + b"the cook sleep")
survives(b"was it the cook who " + b"thought it was the cook who " * 50_000)
survives(b"did the cook sleep" + b" when the cook slept" * 50_000)
survives(b"did the hammer fall" + b" and just crack the statue" * 20_000)
survives(b"did " + b"just whoever saw " * 50_000 + b"the cook sleep")
survives(b"was there a crack\ndid the cook find it" + b" and hide it" * 20_000)
survives(b"was there a crack\ndid the cook " + b"think it " * 50_000 + b"was hidden")
survives(b"did the cook " + b"deliberately scare the maid and " * 20_000 + b"fall")
survives(b"Was a person involved?\n" * 50_000 + b"notes")
survives(b"was " + b"the duchess, " * 20_000 + b"or the car involved\nnotes")
