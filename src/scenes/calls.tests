// A call's credit and quotas, and how calls take turns.
import tasks
import server/scenarios { wait, write_bytes }
import ../main { with_server }
import ./client { exchange, pong, send }
import ./practice { checkups, daily, february_30 }
import ./requests { Query, cancel, grant, message, open, ping }

test "each stream sends only what its own credit allows, however long it waits" with scenarios {
  endless = checkups(daily)

  with_server(() => {
    expect exchange("a", [open("s", endless, credit: 0), open("t", endless, credit: 1)])
      == ["s opened", "t opened", "t checkup 2027-01-01 at 09:00"]
    expect exchange("a", [grant("s", 2)])
      == ["s checkup 2027-01-01 at 09:00", "s checkup 2027-01-02 at 09:00"]
    wait(2h)
    expect exchange("a", [grant("s", 0)]) == []
    expect exchange("a", [grant("t", 1)]) == ["t checkup 2027-01-02 at 09:00"]
  })
}

test "a stream needs credit to find its end, which frees its id" with scenarios {
  once = open("s", checkups(`{"every":"day","count":1}`), credit: 1)

  with_server(() => {
    expect exchange("a", [once]) == ["s opened", "s checkup 2027-01-01 at 09:00"]
    expect exchange("a", [once]) == ["s refused id_in_use"]
    expect exchange("a", [grant("s", 1)]) == ["s end"]
    expect exchange("a", [grant("s", 1)]) == ["s refused unknown_id"]
    expect exchange("a", [once]) == ["s opened", "s checkup 2027-01-01 at 09:00"]
  })
}

test "a connection's calls and credit have quotas" with scenarios {
  with_server(() => {
    replies = exchange("a", List.filled_by(257, i => open("{i}", checkups(daily), credit: 0)))
    expect replies == List.filled_by(256, i => "{i} opened") + ["256 refused over_quota"]
    expect exchange("a", [cancel("0"), open("s", checkups(daily), credit: 0)])
      == ["0 canceled", "s opened"]

    most = open("s", checkups(february_30), credit: 1_000_000_000)
    expect exchange("b", [most, grant("s", 1), cancel("s")])
      == ["s opened", "s refused over_quota", "s canceled"]
  })
}

test "a rule with no dates lets other calls by, and then ends" with scenarios {
  never_gives = open("never", checkups(february_30), credit: 1)

  with_server(() => {
    expect exchange("a", [never_gives, open("s", checkups(daily), credit: 1), ping])
      == ["never opened", "s opened", "p pong", "s checkup 2027-01-01 at 09:00", "never end"]
  })
}

test "a stream can be canceled in the middle of a search" with scenarios {
  never_gives = open("never", checkups(february_30), credit: 1)

  with_server(() => {
    expect exchange("a", [never_gives, cancel("never"), cancel("never")])
      == ["never opened", "never canceled", "never refused unknown_id"]
  })
}

test "half of a request doesn't hold up a stream" with scenarios {
  line = open("s", Query { ..checkups(february_30), until: "2500-01-01" }, credit: 1)

  with_server(() => {
    reply = write_bytes("a", "{line}\n{ping[..9]}", 1s)
    expect reply.bytes() == "{message("opened", "s")}\n{message("end", "s")}\n"
    expect send("a", [ping[9..]]) == [pong]
  })
}

test "screens that use the same id at once each get their own stream" with scenarios {
  with_server(() => {
    replies = simulate(only: [], () => {
      tasks.map_index(3, i => {
        exchange("screen-{i}", [open("s", checkups(daily), credit: i), grant("s", 1)])
      })
    })

    for i, lines in replies {
      expect lines
        == ["s opened"] + List.filled_by(i + 1, n => "s checkup 2027-01-0{n + 1} at 09:00")
    }
  })
}
