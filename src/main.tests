// These tests run the real main on a simulated machine.
import server/scenarios { CommandResult, run_command, start_command, write_file }

const examples = embed "../examples/"

// Lines that many of the tests' models share.
const socket_events = "event plug, unplug"
const socket = "Idle = plug -> unplug -> Idle"

const charger_events = "event plug, power_on, unplug"
const idle = "Idle = plug -> power_on -> unplug -> Idle"
const panel = "Panel = plug -> power_on -> unplug -> Panel"
const self_test = "SelfTest = power_on -> STOP"

fn with_tool(scene: fn()) {
  scenarios.run(main, autostart: false, files: examples, scene)
}

fn write_model(file: Str, lines: [Str]) { write_file(file, "{lines.join("\n")}\n") }

// Verdicts and exit codes.

test "a design that conforms exits with 0" with scenarios {
  with_tool(() => {
    expect run_command("reference.csp sound.csp reference.csp")
      == CommandResult { stdout: "sound.csp: conforms\nreference.csp: conforms\n" }
  })
}

test "each design gets a verdict, and any fault exits with 1" with scenarios {
  stdout = """
    hasty.csp: can do something forbidden
      after: plug -> card -> approve -> power_on -> stop
      it can do: unplug
      the reference allows only: power_off
    clingy.csp: can refuse something required
      after: plug -> card -> decline
      it can offer only: card
      it must also accept: unplug
    restless.csp: can spin internally
      after: plug -> card
      it can repeat forever, unseen: send, timeout
    sound.csp: conforms

    """
  with_tool(() => {
    expect run_command("reference.csp hasty.csp clingy.csp restless.csp sound.csp")
      == CommandResult { exit_code: 1, stdout }
  })
}

test "among equally short faults, a spin comes first and a refusal last" with scenarios {
  with_tool(() => {
    write_model("ref.csp", [socket_events, socket])
    write_model("three.csp", [
      "event plug, arc",
      "Idle = plug -> (STOP |~| arc -> STOP |~| Busy)",
      "Busy = Busy |~| Busy",
    ])
    write_model("two.csp", ["event plug, arc", "Idle = plug -> (STOP |~| arc -> STOP)"])
    stdout = """
      three.csp: can spin internally
        after: plug
        it can repeat forever: (internal choices)
      two.csp: can do something forbidden
        after: plug
        it can do: arc
        the reference allows only: unplug

      """
    expect run_command("ref.csp three.csp two.csp") == CommandResult { exit_code: 1, stdout }
  })
}

test "a design's report doesn't depend on the designs before it, or on the run" with scenarios {
  with_tool(() => {
    write_file("first", "event y, x P = x -> P [] y -> P")
    write_file("second", "event x, y P = x -> P [] y -> P")
    apart = ["first", "second"].map(design => run_command("reference.csp {design}").stdout)
    expect apart[0].contains("it can do: y") and apart[1].contains("it can do: x")
    expect run_command("reference.csp first second first").stdout == apart[0] + apart[1] + apart[0]
  })
}

test "a design that can't be used exits with 2, and the others are still checked" with scenarios {
  with_tool(() => {
    write_file("typo", "event plug\nP = plgu -> P")
    write_file("binary", [0xff])
    expect run_command("reference.csp typo missing binary sound.csp") == CommandResult {
      exit_code: 2,
      stdout: "sound.csp: conforms\n",
      stderr: "typo:2:5: plgu isn't an event that's declared above\n"
        + "missing: no such file or folder\nbinary: it isn't UTF-8 text\n",
    }

    expect run_command("reference.csp typo hasty.csp").exit_code == 2
  })
}

test "a reference that can't be used gives no verdicts" with scenarios {
  with_tool(() => {
    write_file("empty", "")
    expect run_command("empty sound.csp")
      == CommandResult { exit_code: 2, stderr: "empty:1:1: the file defines no process\n" }
    expect run_command("restless.csp sound.csp") == CommandResult {
      exit_code: 2,
      stderr: "restless.csp: a reference must not spin internally\n  after: plug -> card\n"
        + "  it can repeat forever, unseen: send, timeout\n",
    }
  })
}

test "a reference that can poll unseen forever is refused, though it has a way out" with scenarios {
  with_tool(() => {
    write_model("ref.csp", [
      "event plug, unplug, poll",
      `Network = Idle \ {poll}`,
      "Idle = plug -> Wait",
      "Wait = poll -> Wait [] unplug -> Idle",
    ])
    write_model("sound.csp", [socket_events, socket])
    expect run_command("ref.csp sound.csp") == CommandResult {
      exit_code: 2,
      stderr: "ref.csp: a reference must not spin internally\n  after: plug\n"
        + "  it can repeat forever, unseen: poll\n",
    }
  })
}

test "a verdict that can't be written exits with 3" with scenarios {
  with_tool(() => {
    process = start_command("reference.csp sound.csp")
    process.close_output()
    expect process.wait_for_exit(1m) == 3
  })
}

// The command line and the files that it names.

test "the command line needs a reference and a design" with scenarios {
  with_tool(() => {
    expect run_command("").exit_code == 2 and run_command("reference.csp").exit_code == 2
    help = run_command("--help").stdout
    expect help.contains("usage: conform [options] REFERENCE [DESIGN...]")
    expect help.contains("--ignore NAME")
  })
}

test "after --, a file's name doesn't act as an option" with scenarios {
  with_tool(() => {
    write_model("ref.csp", [socket_events, socket])
    write_model("--ignore=overheat", [socket_events, socket])
    write_model("hot.csp", [
      "event plug, unplug, overheat",
      "Idle = plug -> overheat -> unplug -> Idle",
    ])
    stdout = """
      --ignore=overheat: conforms
      hot.csp: can do something forbidden
        after: plug
        it can do: overheat
        the reference allows only: unplug

      """
    expect run_command("-- ref.csp --ignore=overheat hot.csp")
      == CommandResult { exit_code: 1, stdout }
  })
}

test "a byte-order mark is skipped, and a file's name can't control the terminal" with scenarios {
  with_tool(() => {
    write_file("a\u{1b}b", "\u{feff}P = STOP")
    expect run_command("a\u{1b}b a\u{1b}b") == CommandResult { stdout: "a\u{fffd}b: conforms\n" }
  })
}

// Comments that could swallow a part of the model.

const mistyped_arrow = "an arrow is ->, and a comment can't begin like a longer one\n"

test "a comment that ends in a lone CR doesn't get the next line's fault approved" with scenarios {
  with_tool(() => {
    write_file("steady", "event a R = a -> R")
    write_file("rogue", "event a, b\nD = a -> D -- usual\r  [] b -> D\n")
    expect run_command("steady rogue") == CommandResult {
      exit_code: 2,
      stderr: "rogue:2:20: a comment has to end with LF or CR LF, not this kind of line break\n",
    }
  })
}

test "a file from Windows is read, where one with a lone CR isn't" with scenarios {
  with_tool(() => {
    write_model("ref.csp", [socket_events, socket])
    write_file("windows.csp", "\u{feff}{socket_events} -- the cable\r\n{socket}\r\n")
    write_model("rogue.csp", ["event plug, unplug, arc", "{socket} -- usual\r  [] arc -> Idle"])
    expect run_command("ref.csp windows.csp rogue.csp") == CommandResult {
      exit_code: 2,
      stdout: "windows.csp: conforms\n",
      stderr: "rogue.csp:2:39: a comment has to end with LF or CR LF, not this kind of line break\n",
    }
  })
}

test "a mistyped arrow doesn't drop a forbidden event" with scenarios {
  with_tool(() => {
    write_model("ref.csp", [socket_events, socket])
    write_model("sound.csp", [socket_events, socket])
    write_model("typo.csp", [charger_events, "Idle = plug --> power_on", "  -> unplug -> Idle"])
    expect run_command("ref.csp typo.csp sound.csp") == CommandResult {
      exit_code: 2,
      stdout: "sound.csp: conforms\n",
      stderr: "typo.csp:2:13: {mistyped_arrow}",
    }
  })
}

test "a mistyped arrow in a reference gives no verdicts" with scenarios {
  with_tool(() => {
    write_model("ref.csp", [
      "event plug, card, unplug",
      "Idle = plug",
      "  ---> card",
      "  -> unplug -> Idle",
    ])
    write_model("sound.csp", [socket_events, socket])
    expect run_command("ref.csp sound.csp")
      == CommandResult { exit_code: 2, stderr: "ref.csp:3:3: {mistyped_arrow}" }
  })
}

test "a mistyped arrow is reported before a mistake above it" with scenarios {
  with_tool(() => {
    write_model("ref.csp", [socket_events, socket])
    write_model("both.csp", ["event plug, unplug", "Idle = swipe -> plug", "  -> unplug --> Idle"])
    expect run_command("ref.csp both.csp")
      == CommandResult { exit_code: 2, stderr: "both.csp:3:13: {mistyped_arrow}" }
  })
}

test "an arrow further into a comment is no mistake" with scenarios {
  with_tool(() => {
    write_model("ref.csp", [socket_events, socket])
    write_model("noted.csp", [
      "-- plug --> unplug",
      "------",
      "event plug, unplug, power_on -- > 22 kW",
      "Idle = plug -> power_on -- -> card",
      "  -> unplug -> Idle --",
    ])
    stdout = """
      noted.csp: can do something forbidden
        after: plug
        it can do: power_on
        the reference allows only: unplug

      """
    expect run_command("ref.csp noted.csp") == CommandResult { exit_code: 1, stdout }
  })
}

// Unused processes and refused recursion.

test "a charger whose parts come first isn't approved on its first part alone" with scenarios {
  with_tool(() => {
    write_model("ref.csp", [charger_events, idle])
    write_model("parts.csp", [charger_events, panel, self_test, "Charger = Panel ||| SelfTest"])
    write_model("whole.csp", [charger_events, "Charger = Panel ||| SelfTest", panel, self_test])
    expect run_command("ref.csp parts.csp whole.csp") == CommandResult {
      exit_code: 2,
      stdout: "whole.csp: can do something forbidden\n  after: (no events)\n"
        + "  it can do: power_on\n  the reference allows only: plug\n",
      stderr: "parts.csp:3:1: SelfTest is never used by Panel, the file's first process\n",
    }
  })
}

test "a reference with an unused process gives no verdicts" with scenarios {
  with_tool(() => {
    write_model("ref.csp", [
      charger_events,
      idle,
      "  Spare = plug -> Other",
      "Other = unplug -> Spare",
    ])
    write_model("good.csp", [charger_events, panel])
    expect run_command("ref.csp good.csp") == CommandResult {
      exit_code: 2,
      stderr: "ref.csp:3:3: Spare is never used by Idle, the file's first process\n",
    }
  })
}

test "an unused process is reported before an earlier hidden public event" with scenarios {
  with_tool(() => {
    write_model("ref.csp", [charger_events, idle])
    write_model("both.csp", [charger_events, `Charger = Panel \ {power_on}`, panel, self_test])
    expect run_command("ref.csp both.csp") == CommandResult {
      exit_code: 2,
      stderr: "both.csp:4:1: SelfTest is never used by Charger, the file's first process\n",
    }
  })
}

test "refused recursion is reported before an earlier unused process" with scenarios {
  with_tool(() => {
    write_model("ref.csp", [charger_events, idle])
    write_model("loop.csp", [charger_events, panel, self_test, "Loop = Loop [] plug -> STOP"])
    expect run_command("ref.csp loop.csp") == CommandResult {
      exit_code: 2,
      stderr: "loop.csp:4:1: Loop leads back to itself with no event or |~| on the way\n",
    }
  })
}

test "a loop may be hidden outside a choice, but not inside one of its options" with scenarios {
  with_tool(() => {
    write_model("ref.csp", ["event plug, card", "Idle = plug -> Idle [] card -> Idle"])
    write_model("inside.csp", [
      "event plug, card, log",
      `Idle = plug -> Idle [] (card -> log -> Idle \ {log})`,
    ])
    write_model("outside.csp", [
      "event plug, card, log",
      `Charger = Idle \ {log}`,
      "Idle = plug -> Idle [] card -> log -> Idle",
    ])
    expect run_command("ref.csp inside.csp outside.csp") == CommandResult {
      exit_code: 2,
      stdout: "outside.csp: conforms\n",
      stderr: "inside.csp:2:1: Idle restarts itself inside an option of [] that has \\, "
        + "so it could grow without end\n",
    }
  })
}

test "a row of bays may nest itself until its count runs out" with scenarios {
  with_tool(() => {
    write_model("ref.csp", [
      "event plug(1..3), unplug(1..3)",
      "Station = (||| b: 1..3 @ Bay(b))",
      "Bay(b: 1..3) = plug(b) -> unplug(b) -> Bay(b)",
    ])
    write_model("row.csp", [
      "event plug(1..3), unplug(1..3)",
      "Station = Row(3)",
      "Row(n: 0..3) = [n >= 1] (Bay(n) ||| Row(n - 1))",
      "Bay(b: 1..3) = plug(b) -> unplug(b) -> Bay(b)",
    ])
    write_model("endless.csp", [
      "event plug(1..3), unplug(1..3)",
      "Station = Row(3)",
      "Row(n: 0..3) = [n >= 1] (Bay(n) ||| plug(n) -> Row(n))",
      "Bay(b: 1..3) = plug(b) -> unplug(b) -> Bay(b)",
    ])
    expect run_command("ref.csp row.csp endless.csp") == CommandResult {
      exit_code: 2,
      stdout: "row.csp: conforms\n",
      stderr: "endless.csp:3:1: Row restarts itself inside a parallel part, so it could grow without end\n",
    }
  })
}

// Hiding, and the public events that a design may not hide.

test "a charger isn't approved by hiding the event that's at fault" with scenarios {
  with_tool(() => {
    write_model("ref.csp", [charger_events, idle])
    write_model("masked.csp", [
      charger_events,
      `Charger = Panel ||| (SelfTest \ {power_on})`,
      panel,
      self_test,
    ])
    write_model("good.csp", [charger_events, panel])
    expect run_command("ref.csp masked.csp good.csp") == CommandResult {
      exit_code: 2,
      stdout: "good.csp: conforms\n",
      stderr: "masked.csp:2:33: power_on is public in the reference, so a design can't hide it\n",
    }
  })
}

test "a public event can't be hidden even if neither model does it" with scenarios {
  with_tool(() => {
    write_file("ref.csp", "event overheat, arc\nevent plug, power_on, unplug\n{idle}\n")
    write_model("named.csp", [
      charger_events,
      "event wire, overheat, arc",
      `Quiet = {wire, overheat, arc}`,
      `Charger = Panel \ {wire} \ Quiet`,
      panel,
    ])
    write_model("quiet.csp", [
      charger_events,
      "event overheat, arc",
      `Charger = Panel \ {unplug, overheat}`,
      panel,
    ])
    expect run_command("ref.csp named.csp quiet.csp") == CommandResult {
      exit_code: 2,
      stderr: "named.csp:4:28: arc is public in the reference, so a design can't hide it\n"
        + "quiet.csp:3:19: overheat is public in the reference, so a design can't hide it\n",
    }
  })
}

test "a design may hide its own events and the reference's hidden ones" with scenarios {
  with_tool(() => {
    write_model("ref.csp", [
      charger_events,
      "event audit",
      `Network = Idle \ {audit}`,
      "Idle = plug -> audit -> power_on -> unplug -> Idle",
    ])
    write_model("fine.csp", [
      charger_events,
      "event audit, wire, never, spare",
      `Unused = {plug, spare}`,
      `Charger = (Panel [| {power_on, never} |] Relay) \ {audit, wire}`,
      "Panel = plug -> audit -> power_on -> unplug -> Panel [] never -> Dead",
      "Relay = wire -> power_on -> Relay",
      "Dead = power_on -> STOP",
    ])
    expect run_command("ref.csp fine.csp ref.csp")
      == CommandResult { stdout: "fine.csp: conforms\nref.csp: conforms\n" }
  })
}

test "a design may hide only the part of a family that the reference hides" with scenarios {
  with_tool(() => {
    write_model("ref.csp", [
      "event plug, log(1..2, 0..1)",
      `Network = Idle \ {log(1)}`,
      "Idle = plug -> log(1, 0) -> log(1, 1) -> log(2, 1) -> Idle",
    ])
    write_model("fine.csp", [
      "event plug, log(1..2, 0..1)",
      "Charger = Quiet(1)",
      `Quiet(b: 1..2) = Idle \ {log(b)}`,
      "Idle = plug -> log(1, 0) -> log(1, 1) -> log(2, 1) -> Idle",
    ])
    write_model("masked.csp", [
      "event plug, log(1..2, 0..1)",
      `Charger = Idle \ {log}`,
      "Idle = plug -> log(1, 0) -> log(1, 1) -> log(2, 1) -> Idle",
    ])
    expect run_command("ref.csp fine.csp masked.csp") == CommandResult {
      exit_code: 2,
      stdout: "fine.csp: conforms\n",
      stderr: "masked.csp:2:18: log.2.0 is public in the reference, so a design can't hide it\n",
    }
  })
}

test "a bay's log stays hidden after its session, but another bay's doesn't" with scenarios {
  events = "event plug(1..8), unplug(1..8), log(1..8)"
  bays = [
    "Idle = ([] b: 1..8 @ plug(b) -> Session(b))",
    `Session(b: 1..8) = log(b) -> unplug(b) -> Next(b) \ {log(b)}`,
    "Next(b: 1..8) = [b < 8] Idle [] [b == 8] log(1) -> Idle",
  ].join("\n")
  with_tool(() => {
    write_model("ref.csp", [
      "event plug(1..8), unplug(1..8)",
      "Idle = ([] b: 1..8 @ plug(b) -> unplug(b) -> Idle)",
    ])
    write_model("leaky.csp", [events, bays])
    write_model("sealed.csp", [events, `Boot = log(1) -> Idle \ {log(1)}`, bays])
    stdout = """
      leaky.csp: can do something forbidden
        after: plug.8 -> unplug.8
        it can do: log.1
        the reference allows only: plug.1, plug.2, plug.3, plug.4, plug.5, plug.6, plug.7, plug.8
      sealed.csp: conforms

      """
    expect run_command("ref.csp leaky.csp sealed.csp") == CommandResult { exit_code: 1, stdout }
  })
}

// Numbers, families and copies.

test "a station's bays have to share their supply" with scenarios {
  stdout = """
    metered.csp: conforms
    greedy.csp: can do something forbidden
      after: plug.1 -> plug.2 -> draw.1.7
      it can do: draw.2.10
      the reference allows only: draw.2.6, draw.2.7, draw.2.8, draw.2.9, release.1.7, unplug.2

    """
  with_tool(() => {
    expect run_command("station.csp metered.csp greedy.csp")
      == CommandResult { exit_code: 1, stdout }
  })
}

test "a bay that waits for the supply can still take steps of its own" with scenarios {
  events = "event draw(1..20, 6..32), release(1..20)"
  supply = """
    Supply = Turn(1)
    Turn(b: 1..20) = draw(b, 16) -> release(b) -> ([b < 20] Turn(b + 1) [] [b == 20] Supply)
    """
  with_tool(() => {
    write_model("ref.csp", [events, supply])
    write_model("arcing.csp", [
      "{events}, arc",
      `Station = (||| b: 1..20 @ Bay(b)) [| {draw, release} |] Supply`,
      "Bay(b: 1..20) = ([] n: 6..32 @ draw(b, n) -> release(b) -> (Bay(b) [] [b == 2] arc -> STOP))",
      supply,
    ])
    write_model("dozing.csp", [
      "{events}, doze",
      `Station = (||| b: 1..20 @ Bay(b)) [| {draw, release} |] Supply \ {doze}`,
      "Bay(b: 1..20) = ([] n: 6..32 @ draw(b, n) -> release(b) -> Bay(b)) [] [b == 2] doze -> STOP",
      supply,
    ])
    stdout = """
      arcing.csp: can do something forbidden
        after: draw.1.16 -> release.1 -> draw.2.16 -> release.2
        it can do: arc
        the reference allows only: draw.3.16
      dozing.csp: can refuse something required
        after: draw.1.16 -> release.1
        it can offer only: (nothing)
        it must also accept: draw.2.16

      """
    expect run_command("ref.csp arcing.csp dozing.csp") == CommandResult { exit_code: 1, stdout }
  })
}

test "a count of tries matches one that's written by hand" with scenarios {
  with_tool(() => {
    write_model("ref.csp", [
      "Tries = 3",
      "event card(1..Tries), approve, decline, lock",
      "Idle = Try(1)",
      "Try(n: 1..Tries) = card(n) -> (approve -> Idle |~| decline -> ([n < Tries] Try(n + 1) [] [n == Tries] lock -> STOP))",
    ])
    write_model("byhand.csp", [
      "event card.1, card.2, card.3, decline, lock",
      "Panel = card.1 -> decline -> card.2 -> decline -> card.3 -> decline -> lock -> STOP",
    ])
    write_model("lenient.csp", [
      "event card(1..4), decline, lock",
      "Panel = card.1 -> decline -> Left(3)",
      "Left(k: 0..3) = [k != 0] card(5 - k) -> decline -> Left(k - 1) [] [k <= 0] lock -> STOP",
    ])
    stdout = """
      ref.csp: conforms
      byhand.csp: conforms
      lenient.csp: can do something forbidden
        after: card.1 -> decline -> card.2 -> decline -> card.3 -> decline
        it can do: card.4
        the reference allows only: lock

      """
    expect run_command("ref.csp ref.csp byhand.csp lenient.csp")
      == CommandResult { exit_code: 1, stdout }
  })
}

test "copies offer a choice of currents" with scenarios {
  with_tool(() => {
    write_model("ref.csp", [
      "Low = 8",
      "High = 12",
      "event limit(Low..High), draw(Low..High)",
      "Idle = ([] n: Low..High @ limit(n) -> (|~| a: Low..n @ draw(a) -> Idle))",
    ])
    write_model("full.csp", [
      "Low = 8",
      "High = 12",
      "event limit(Low..High), draw(Low..High)",
      "Panel = ([] n: Low..High @ limit(n) -> draw(20 - 30 - n + 2 * (n + 5)) -> Panel)",
    ])
    write_model("greedy.csp", [
      "Low = 8",
      "High = 12",
      "event limit(Low..High), draw(Low..High)",
      "Panel = ([] n: Low..High @ limit(n) -> ([n != 11] draw(n) -> Panel [] [n > 10] [n < 12] draw(n + 1) -> Panel))",
    ])
    write_model("deaf.csp", [
      "Low = 8",
      "High = 12",
      "event limit(Low..High), draw(Low..High)",
      "Panel = ([] n: Low + 1..High @ limit(n) -> draw(Low) -> Panel) [] ([] n: High..Low @ limit(n) -> Panel)",
    ])
    stdout = """
      full.csp: conforms
      greedy.csp: can do something forbidden
        after: limit.11
        it can do: draw.12
        the reference allows only: draw.10, draw.11, draw.8, draw.9
      deaf.csp: can refuse something required
        after: (no events)
        it can offer only: limit.10, limit.11, limit.12, limit.9
        it must also accept: limit.8

      """
    expect run_command("ref.csp full.csp greedy.csp deaf.csp")
      == CommandResult { exit_code: 1, stdout }
  })
}

test "a ramp that leaves its range gets no verdict" with scenarios {
  with_tool(() => {
    write_model("ref.csp", [
      "event amps(1..2, 6..32)",
      "Station = (||| b: 1..2 @ Ramp(b, 6))",
      "Ramp(b: 1..2, n: 6..32) = amps(b, n) -> [n < 32] Ramp(b, n + 1)",
    ])
    write_model("over.csp", [
      "event amps(1..2, 6..32)",
      `Station = Ramp(1, 6) [| {amps} |] STOP`,
      "Ramp(b: 1..2, n: 6..32) = amps(b, n) -> Ramp(b, n + 1)",
    ])
    expect run_command("ref.csp over.csp ref.csp") == CommandResult {
      exit_code: 2,
      stdout: "ref.csp: conforms\n",
      stderr: "over.csp:3:41: Ramp(1, 33) is out of range\n",
    }
  })
}

test "retries that run out conform, and those that start again spin" with scenarios {
  with_tool(() => {
    write_model("ref.csp", [
      "event card, approve, decline",
      "Idle = card -> (approve -> Idle |~| decline -> Idle)",
    ])
    write_model("patient.csp", [
      "event card, approve, decline, send(0..2)",
      `Charger = Idle \ {send}`,
      "Idle = card -> Ask(0)",
      "Ask(n: 0..2) = send(n) -> (approve -> Idle |~| [n < 2] Ask(n + 1) [] [n == 2] decline -> Idle)",
    ])
    write_model("restless.csp", [
      "event card, approve, decline, send(0..2)",
      `Charger = Idle \ {send}`,
      "Idle = card -> Ask(0)",
      "Ask(n: 0..2) = send(n) -> (approve -> Idle |~| [n < 2] Ask(n + 1) [] [n == 2] Ask(1))",
    ])
    write_model("stuck.csp", [
      "event card, approve",
      "Idle = card -> (|~| n: 0..1 @ [n > 0] approve -> Idle)",
    ])
    stdout = """
      patient.csp: conforms
      restless.csp: can spin internally
        after: card
        it can repeat forever, unseen: send.1, send.2
      stuck.csp: can refuse something required
        after: card
        it can offer only: (nothing)
        it must also accept at least one of: approve, decline

      """
    expect run_command("ref.csp patient.csp restless.csp stuck.csp")
      == CommandResult { exit_code: 1, stdout }
  })
}

test "bays halt together, and a process behind a false guard is used" with scenarios {
  with_tool(() => {
    write_model("ref.csp", [
      "event on.1, on.2, halt",
      "Idle = on.1 -> on.2 -> halt -> Idle [] on.2 -> on.1 -> halt -> Idle",
    ])
    write_model("joint.csp", [
      "Bays = 2",
      "event on(1..Bays), halt",
      `Station = ([| {halt} |] b: 1..Bays @ Bay(b)) ||| [Bays > 4] Fan`,
      "Bay(b: 0..1000000000) = on(b) -> halt -> Bay(b)",
      "Fan = halt -> Fan",
    ])
    write_model("spare.csp", [
      "Bays = 2",
      "event on(1..Bays), halt",
      `Station = ([| {halt} |] b: 1..Bays @ Bay(b))`,
      "Bay(b: 1..Bays) = on(b) -> halt -> Bay(b)",
      "Fan(b: 1..Bays) = halt -> Fan(b)",
    ])
    expect run_command("ref.csp joint.csp spare.csp") == CommandResult {
      exit_code: 2,
      stdout: "joint.csp: conforms\n",
      stderr: "spare.csp:5:1: Fan is never used by Station, the file's first process\n",
    }
  })
}

test "a long count is checked, and one of over a million is refused" with scenarios {
  set_time_limit(120s)
  with_tool(() => {
    write_model("ref.csp", ["event tick", "Idle = tick -> Idle"])
    write_model("huge.csp", [
      "event tick",
      "Meter = Count(0)",
      "Count(n: 0..1000000000) = tick -> [n < 1000000000] Count(n + 1)",
    ])
    write_model("long.csp", [
      "event tick",
      "Meter = Count(0)",
      "Count(n: 0..20000) = tick -> ([n < 20000] Count(n + 1) [] [n == 20000] Meter)",
    ])
    expect run_command("ref.csp huge.csp long.csp") == CommandResult {
      exit_code: 2,
      stdout: "long.csp: conforms\n",
      stderr: "huge.csp:3:52: over a million events, processes and copies are made from values\n",
    }
  })
}

// Ignoring events with --ignore.

const session_events = "event plug, card, power_on, unplug"
const session = "Idle = plug -> (unplug -> Idle [] card -> power_on -> unplug -> Idle)"

fn with_sessions(scene: fn()) {
  with_tool(() => {
    write_model("ref.csp", [session_events, session])
    write_model("quiet.csp", [session_events, session])
    write_model("chatty.csp", [
      "{session_events}, log(1..2), log.done",
      "Idle = plug -> log(1) -> (unplug -> Idle [] card -> log(2) -> power_on -> unplug -> log.done -> Idle)",
    ])
    scene()
  })
}

test "a design's logging can be ignored, and another needn't have any" with scenarios {
  with_sessions(() => {
    expect run_command("--ignore log ref.csp chatty.csp quiet.csp")
      == CommandResult { stdout: "chatty.csp: conforms\nquiet.csp: conforms\n" }
  })
}

test "logging that isn't ignored is forbidden" with scenarios {
  with_sessions(() => {
    stdout = """
      chatty.csp: can do something forbidden
        after: plug
        it can do: log.1
        the reference allows only: card, unplug

      """
    expect run_command("ref.csp chatty.csp") == CommandResult { exit_code: 1, stdout }
  })
}

test "the example that logs its answers conforms just when that's ignored" with scenarios {
  stdout = """
    chatty.csp: can do something forbidden
      after: plug -> card -> approve
      it can do: log.approved
      the reference allows only: power_on

    """
  with_tool(() => {
    expect run_command("reference.csp chatty.csp") == CommandResult { exit_code: 1, stdout }
    expect run_command("--ignore log reference.csp chatty.csp")
      == CommandResult { stdout: "chatty.csp: conforms\n" }
  })
}

test "log.1 covers log.1.5, but not log.10.5" with scenarios {
  with_sessions(() => {
    write_model("bays.csp", [
      "{session_events}, log(1..10, 5..6)",
      "Idle = log(1, 5) -> plug -> log(1, 6) -> log(10, 5) -> STOP",
    ])
    stdout = """
      bays.csp: can do something forbidden
        after: plug
        it can do: log.10.5
        the reference allows only: card, unplug

      """
    expect run_command("--ignore log.1 ref.csp bays.csp") == CommandResult { exit_code: 1, stdout }
  })
}

test "log doesn't cover logout, and repeats and overlaps are harmless" with scenarios {
  with_sessions(() => {
    write_model("session.csp", [
      "{session_events}, log, logout",
      "Idle = plug -> log -> (unplug -> logout -> Idle [] card -> power_on -> unplug -> Idle)",
    ])
    stdout = """
      session.csp: can do something forbidden
        after: plug -> unplug
        it can do: logout
        the reference allows only: plug
      chatty.csp: conforms

      """
    expect run_command("--ignore log --ignore log.1 --ignore log ref.csp session.csp chatty.csp")
      == CommandResult { exit_code: 1, stdout }
  })
}

test "ignored events aren't in a history, and don't count toward its length" with scenarios {
  with_sessions(() => {
    write_model("eager.csp", [
      "{session_events}, log, ping",
      "Idle = plug -> (Menu [] log -> ping -> log -> (Menu [] power_on -> STOP))",
      "Menu = unplug -> Idle [] card -> unplug -> Idle",
    ])
    stdout = """
      eager.csp: can do something forbidden
        after: plug
        it can do: power_on
        the reference allows only: card, unplug

      """
    expect run_command("--ignore log --ignore ping ref.csp eager.csp")
      == CommandResult { exit_code: 1, stdout }
  })
}

test "parts still do an ignored event together" with scenarios {
  with_sessions(() => {
    write_model("parts.csp", [
      "{session_events}, ping.go, ping.done",
      `Charger = Panel [| {ping.go, ping.done} |] Relay`,
      "Panel = plug -> (unplug -> Panel [] card -> ping.go -> ping.done -> unplug -> Panel)",
      "Relay = ping.go -> power_on -> ping.done -> Relay",
    ])
    expect run_command("--ignore ping ref.csp parts.csp")
      == CommandResult { stdout: "parts.csp: conforms\n" }
  })
}

test "an ignored event can lead to a spin or a refusal" with scenarios {
  with_sessions(() => {
    write_model("retry.csp", [
      "{session_events}, ping, log.lost",
      "Idle = plug -> (unplug -> Idle [] card -> Call)",
      "Call = ping -> (power_on -> unplug -> Idle [] log.lost -> Call)",
    ])
    write_model("sleepy.csp", [
      "{session_events}, log.idle",
      "Idle = plug -> (unplug -> Idle [] card -> power_on -> unplug -> Idle [] log.idle -> unplug -> Idle)",
    ])
    stdout = """
      retry.csp: can spin internally
        after: plug -> card
        it can repeat forever, unseen: log.lost, ping
      sleepy.csp: can refuse something required
        after: plug
        it can offer only: unplug
        it must also accept: card

      """
    expect run_command("--ignore ping --ignore log ref.csp retry.csp sleepy.csp")
      == CommandResult { exit_code: 1, stdout }
  })
}

test "a name that's misspelled gives no verdicts" with scenarios {
  with_sessions(() => {
    for option in ["--ignore log,ping", "--ignore=", "--ignore log --ignore log(1)"] {
      run = run_command("{option} ref.csp quiet.csp")
      expect run.exit_code == 2 and run.stdout == "" and run.stderr.contains("needs a name")
    }
  })
}

test "a charger isn't approved by ignoring the event that's at fault" with scenarios {
  with_tool(() => {
    write_model("ref.csp", [charger_events, socket])
    write_model("live.csp", [charger_events, "Panel = power_on -> plug -> unplug -> Panel"])
    write_model("good.csp", ["event plug, unplug", "Panel = plug -> unplug -> Panel"])
    expect run_command("--ignore power_on ref.csp live.csp good.csp") == CommandResult {
      exit_code: 2,
      stdout: "good.csp: conforms\n",
      stderr: "live.csp:1:13: power_on is public in the reference, so --ignore can't hide it\n",
    }
  })
}

test "only a design that declares a covered public event is refused" with scenarios {
  chatty = "Idle = plug -> log.1 -> unplug -> Idle"
  with_tool(() => {
    write_model("ref.csp", ["event plug, unplug, log.audit", socket])
    write_model("audited.csp", ["event plug, unplug, log.audit, log.1", chatty])
    write_model("chatty.csp", ["event plug, unplug, log.1", chatty])
    expect run_command("--ignore log ref.csp audited.csp chatty.csp") == CommandResult {
      exit_code: 2,
      stdout: "chatty.csp: conforms\n",
      stderr: "audited.csp:1:21: log.audit is public in the reference, so --ignore can't hide it\n",
    }
  })
}
