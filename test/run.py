#!/usr/bin/env python3
"""Runs the built server on real sockets: a crowd, the largest game, a long season, and a kill.

The test runner sets PROGRAM and PORT, and starts this in an empty folder.
"""
import datetime
import os
import resource
import secrets
import socket
import subprocess
import time

PORT = int(os.environ["PORT"])
LEAGUE_TOKEN = secrets.token_hex(16)
CROWD = 300
JERSEYS = range(1, 31)
LINEUP = ",".join(map(str, JERSEYS))
OPENING = f"AWAY={LINEUP} HOME={LINEUP} AP=1 HP=1 START"


def start_server():
    server = subprocess.Popen(
        [os.environ["PROGRAM"], "--listen", f"127.0.0.1:{PORT}"],
        env={**os.environ, "LEAGUE_TOKENS": f"office:{LEAGUE_TOKEN}"},
        stdout=subprocess.PIPE,
        # The usual limit on open files, which leaves room for about 700 connections.
        preexec_fn=lambda: resource.setrlimit(resource.RLIMIT_NOFILE, (1024, 1024)),
    )
    assert server.stdout.readline().startswith(b"listening on "), "the server didn't start"
    return server


class Client:
    def __init__(self, token):
        self.socket = socket.create_connection(("127.0.0.1", PORT), timeout=60)
        self.lines = self.socket.makefile(encoding="utf-8")
        self.heard = []
        self.beliefs = {}
        self.ok(f"LOGIN {token}")

    def ask(self, request):
        self.socket.sendall(request.encode() + b"\n")
        return self.lines.readline().rstrip("\n")

    def ok(self, request):
        reply = self.ask(request)
        assert reply.split(" ")[0] == "OK", f"{request[:60]} gave {reply}"
        return reply[3:]

    def listing(self, request):
        return [self.lines.readline().rstrip("\n") for _ in range(int(self.ok(request)))]

    def read_feed_to(self, ending):
        """Reads as far as a notice that ends so, and returns the notices that still stand."""
        while True:
            self.heard.append(self.lines.readline())
            kind, number, rest = self.heard[-1].rstrip("\n").split(" ", 2)
            if kind == "RETRACT":
                del self.beliefs[rest.split(" ")[0]]
            else:
                self.beliefs[number] = rest.split(" ", 1)[1]
                if rest.endswith(ending):
                    return list(self.beliefs.values())


def timed(what, work):
    began = time.monotonic()
    work()
    print(f"{what}: {time.monotonic() - began:.2f} s")


def set_up(league):
    for team in ["owls", "foxes"]:
        league.ok(f"TEAM {team}")
        for jersey in JERSEYS:
            league.ok(f"PLAYER {team} {jersey} {'N' * 100}")
    return league.ok("ACCOUNT sam")


def add_fan(league, name, topics):
    token = league.ok(f"ACCOUNT {name}")
    league.ok(f"APPROVE owls {name}")
    fan = Client(token)
    for topic in topics:
        fan.ok(f"FOLLOW owls {topic}")
    fan.ok("LISTEN")
    return token, fan


def add_fussy_fan(league, topics):
    """Pop uses up his follows and his mutes, and ends with these topics and on_deck muted."""
    token = league.ok("ACCOUNT pop")
    league.ok("APPROVE owls pop")
    pop = Client(token)
    for verb in ["FOLLOW", "UNFOLLOW"] * (1000 - len(topics)):
        pop.ok(f"{verb} owls PITCHING")
    for topic in topics:
        pop.ok(f"FOLLOW owls {topic}")
    for verb in ["MUTE", "UNMUTE"] * 999 + ["MUTE"]:
        pop.ok(f"{verb} owls on_deck")
    assert pop.ask("MUTE owls at_bat") == "ERR full"
    return token


def longest_muted_feed(pop_token, gran_token):
    assert Client(pop_token).listing("MUTES") == ["owls on_deck"]
    everything = poll(gran_token, 0)
    wanted = [line for line in everything if " owls on_deck " not in line]
    assert len(wanted) < len(everything) and poll(pop_token, 0) == wanted


def game_with_a_crowd(league, sam):
    league.ok("GAME small owls foxes sam 85 75")
    fans = [add_fan(league, f"fan{n}", ["LEAD"])[1] for n in range(CROWD)]
    inning = "B S HR B B S F GO 1B B FO S S S".split()
    for number, codes in enumerate([OPENING] + inning * 12 + ["END"], 1):
        sam.ok(f"PLAY small {number} {codes}")
    for fan in fans:
        assert len(fan.read_feed_to("owls tie 6-6")) == 13  # The lead changes in every half.
        fan.socket.shutdown(socket.SHUT_RDWR)


def largest_game(league, sam):
    league.ok("GAME big owls foxes sam 85 75")
    sam.ok(f"PLAY big 1 {OPENING}")
    sam.ok("PLAY big 2 SIDE")
    for number in range(3, 1996):
        sam.ok(f"PLAY big {number} 3B")
    sam.ok("PLAY big 1996 END")
    assert sam.ask("PLAY big 1997 B") == "ERR full"
    assert len(sam.listing("PLAYS big")) == 1996


def largest_corrections(sam):
    # The game has 8,000 notices. Each of these gives every hit to the other team, and so adds
    # 16,000 entries, until the sixth would go over the game's 100,000.
    replies = [sam.ask(f"FIX big 2 {code}") for code in ["3B", "SIDE"] * 3]
    assert replies == ["OK"] * 5 + ["ERR full"], replies


def read_largest_game(gran_token):
    """Returns a listener who has read to the end of its corrections, and what they believe."""
    gran = Client(gran_token)
    gran.ok("LISTEN")
    for _ in range(3):  # Three of the corrections gave the Owls the game.
        beliefs = gran.read_feed_to("owls win 1993-0")
    return gran, beliefs


def largest_game_is_kept(sam, gran_token):
    board = sam.listing("SHOW big")
    assert board[2] == "away owls turns 1994 out 0 on_base 0 scored 1993 left 1", board

    _, beliefs = read_largest_game(gran_token)
    assert sum(belief.endswith(" triples") for belief in beliefs) == 1994
    assert sum(" final " in belief for belief in beliefs) == 1


def polls_match_a_listener(gran_token):
    """From anywhere in the feed, a poll gets just what a listener does. A page is 200 entries."""
    gran, _ = read_largest_game(gran_token)
    for waiting in [0, 1, 199, 200, 201, 400, 401, len(gran.heard) - 1]:
        seen = len(gran.heard) - waiting
        lines = poll(gran_token, gran.heard[seen - 1].split(" ")[1])
        assert lines == gran.heard[seen:], f"{len(lines)} lines came, of {waiting}"
    assert sum(line.endswith("owls win 1993-0\n") for line in poll(gran_token, 0)) == 5


def add_game(league, sam, name, team, day, codes):
    """The team is at home, so it pitches first."""
    league.ok(f"GAME {name} foxes {team} sam 85 75")
    league.ok(f"DATE {name} {datetime.date(2027, 1, 1) + datetime.timedelta(day)} 10:00")
    sam.ok(f"PLAY {name} 1 AWAY=1,2 HOME=1,2 AP=1 HP=1 START")
    sam.ok(f"PLAY {name} 2 {codes}")


def add_team(league, team, size, steps):
    league.ok(f"TEAM {team}")
    league.ok(f"REST {team} {steps}")
    for jersey in range(1, size + 1):
        league.ok(f"PLAYER {team} {jersey} {'N' * 100}")


def long_season(league, sam):
    """A pitch takes as long in the middle of 1,000 games as in a team's only one."""
    for team in ["bats", "elks"]:
        add_team(league, team, 2, "21:1 36:2 51:3 66:14")
    for day in range(1, 1001):
        add_game(league, sam, f"day{day}", "bats", day, "F " * 200 if day != 500 else "F")
    add_game(league, sam, "only", "elks", -100, "F")

    times = {"day500": [], "only": []}
    for number in range(3, 203):
        for game, taken in times.items():
            began = time.monotonic()
            sam.ok(f"PLAY {game} {number} F")
            taken.append(time.monotonic() - began)
    busy, quiet = (sum(sorted(taken)[:180]) for taken in times.values())
    assert busy < 3 * quiet, (busy, quiet)
    timed("new steps for 1,000 games", lambda: league.ok("REST bats 1:1"))


def largest_knock_on(league, sam):
    """In each of 15 days, 997 children pitch, so one FIX changes 997 notices in each later game."""
    add_team(league, "rams", 997, "1:14")
    everyone = [f"HP={jersey}" for jersey in range(1, 998)]
    all_pitch = " F ".join(everyone) + " F"
    add_game(league, sam, "first", "rams", 0, all_pitch)
    for day in range(1, 15):
        add_game(league, sam, f"later{day}", "rams", day, " ".join(everyone))

    # Each of these adds about 15,000 entries, nearly all about other games, until the quota is used.
    replies = [sam.ask(f"FIX first 2 {codes}") for codes in ["", all_pitch] * 3 + [""]]
    assert replies == ["OK"] * 6 + ["ERR full"], replies
    assert all(" back 2027-01-16 " in line for line in league.listing("ARMS rams 2027-01-15"))

    # That game's quota stops nobody else.
    sam.ok("PLAY later1 3 F")
    for day in ["2027-01-16", "2027-01-01"]:
        league.ok(f"DATE first {day} 10:00")
    league.ok("REST rams 1:13")
    league.ok(f"LIMIT first {2**63 - 1} 1")
    assert league.listing("SHOW first")[-2] == f"limit {2**63 - 1} warn 1"


def most_alerts_and_runs(league, sam):
    """One game is all pitching changes past the limit, and another all home runs."""
    for game in ["arms", "runs"]:
        league.ok(f"GAME {game} foxes owls sam 850 75")
    token, _fan = add_fan(league, "nan", ["PITCHING"])
    league.ok("APPROVE foxes nan")
    Client(token).ok("FOLLOW foxes 1")

    sam.ok(f"PLAY arms 1 {OPENING} F F HP=2 F F" + " HP=1 HP=2" * 995)
    league.ok("LIMIT arms 2 1")
    lines = poll(token, 0)
    assert sum(line.startswith("AMEND") and " at_limit " in line for line in lines) == 2 * 996
    assert " at_limit (top 1, time 996) #2 " in lines[-1], lines[-1]
    league.ok("LIMIT arms 850 75")
    assert sum(line.startswith("RETRACT") for line in poll(token, 0)) == 2 * 997

    sam.ok("PLAY runs 1 AWAY=1,2 HOME=1,2 AP=1 HP=1 START" + " HR" * 1995)
    runs = [line for line in poll(token, 0) if " runs foxes scored " in line]
    assert len(runs) == 998 and "(top 1, time 998)" in runs[-1], runs[-1]


def poll(token, after):
    """Asks for the feed as a pipe into ncat does, by closing its own side after the last line."""
    with socket.create_connection(("127.0.0.1", PORT), timeout=60) as connection:
        connection.sendall(f"LOGIN {token}\nLISTEN {after}\n".encode())
        connection.shutdown(socket.SHUT_WR)
        return connection.makefile(encoding="utf-8").readlines()[2:]


def hog(league, sam_token):
    """Someone who is approved for nothing takes every connection that they can get."""
    token = league.ok("ACCOUNT eve")
    held = []
    for _ in range(900):
        connection = socket.create_connection(("127.0.0.1", PORT), timeout=60)
        held.append(connection)
        connection.sendall(f"LOGIN {token}\nLISTEN\n".encode())
        if not connection.recv(100).startswith(b"OK"):
            break
    for other_token in [sam_token, LEAGUE_TOKEN]:
        Client(other_token).ok("PING")
    for connection in held:
        connection.close()


def main():
    server = start_server()
    try:
        league = Client(LEAGUE_TOKEN)
        sam_token = set_up(league)
        sam = Client(sam_token)
        hog(league, sam_token)
        timed(f"a game with {CROWD} listeners", lambda: game_with_a_crowd(league, sam))

        # Gran follows everything and reads none of it, which mustn't hold up the scorekeeper.
        gran_token, _stalled = add_fan(league, "gran", [*JERSEYS, "LEAD"])
        pop_token = add_fussy_fan(league, [*JERSEYS, "LEAD"])
        timed("the largest game", lambda: largest_game(league, sam))
        timed("the largest corrections", lambda: largest_corrections(sam))

        server.kill()
        server.wait()
        server = start_server()
        league, sam = Client(LEAGUE_TOKEN), Client(sam_token)
        timed("the largest game after a kill", lambda: largest_game_is_kept(sam, gran_token))
        timed("polls of the longest feed", lambda: polls_match_a_listener(gran_token))
        timed("the longest feed, with 1,000 mutes", lambda: longest_muted_feed(pop_token, gran_token))
        timed("a long season", lambda: long_season(league, sam))
        timed("the largest changes to other games", lambda: largest_knock_on(league, sam))
        timed("the most alerts and runs", lambda: most_alerts_and_runs(league, sam))

        server.terminate()
        assert server.wait(10) == 0, "the server didn't stop cleanly"
    finally:
        server.kill()


main()
