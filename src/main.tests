// These tests run the real main on a simulated machine.
import server/scenarios { CommandResult, run_command, start_command, write_file }

const examples = embed "../examples/"

fn with_tool(scene: fn()) {
  scenarios.run(main, autostart: false, files: examples, scene)
}

test "a design that conforms exits with 0" with scenarios {
  with_tool(() => {
    expect run_command("reference.csp sound.csp reference.csp")
      == CommandResult { stdout: "sound.csp: conforms\nreference.csp: conforms\n" }
  })
}

test "each design gets a verdict, and any fault exits with 1" with scenarios {
  stdout = """
    hasty.csp: can do something forbidden
      after: plug -> card -> approve -> power_on -> stop
      it can do: unplug
      the reference allows only: power_off
    clingy.csp: can refuse something required
      after: plug -> card -> decline
      it can offer only: card
      it must also accept: unplug
    restless.csp: can spin internally
      after: plug -> card
      it can repeat forever, unseen: send, timeout
    sound.csp: conforms

    """
  with_tool(() => {
    expect run_command("reference.csp hasty.csp clingy.csp restless.csp sound.csp")
      == CommandResult { exit_code: 1, stdout }
  })
}

test "a design that can't be used exits with 2, and the others are still checked" with scenarios {
  with_tool(() => {
    write_file("typo", "event plug\nP = plgu -> P")
    write_file("binary", [0xff])
    expect run_command("reference.csp typo missing binary sound.csp") == CommandResult {
      exit_code: 2,
      stdout: "sound.csp: conforms\n",
      stderr: "typo:2:5: plgu isn't an event that's declared above\n"
        + "missing: no such file or folder\nbinary: it isn't UTF-8 text\n",
    }

    expect run_command("reference.csp typo hasty.csp").exit_code == 2
  })
}

test "a reference that can't be used gives no verdicts" with scenarios {
  with_tool(() => {
    write_file("empty", "")
    expect run_command("empty sound.csp")
      == CommandResult { exit_code: 2, stderr: "empty:1:1: the file defines no process\n" }
    expect run_command("restless.csp sound.csp") == CommandResult {
      exit_code: 2,
      stderr: "restless.csp: a reference must not spin internally\n  after: plug -> card\n"
        + "  it can repeat forever, unseen: send, timeout\n",
    }
  })
}

test "the command line needs a reference and a design" with scenarios {
  with_tool(() => {
    expect run_command("").exit_code == 2 and run_command("reference.csp").exit_code == 2
    expect run_command("--help").stdout.contains("usage: conform REFERENCE [DESIGN...]")
  })
}

test "a byte-order mark is skipped, and a file's name can't control the terminal" with scenarios {
  with_tool(() => {
    write_file("a\u{1b}b", "\u{feff}P = STOP")
    expect run_command("a\u{1b}b a\u{1b}b") == CommandResult { stdout: "a\u{fffd}b: conforms\n" }
  })
}

test "a verdict that can't be written exits with 3" with scenarios {
  with_tool(() => {
    process = start_command("reference.csp sound.csp")
    process.close_output()
    expect process.wait_for_exit(1m) == 3
  })
}

test "a design's report doesn't depend on the designs before it, or on the run" with scenarios {
  with_tool(() => {
    write_file("first", "event y, x P = x -> P [] y -> P")
    write_file("second", "event x, y P = x -> P [] y -> P")
    apart = ["first", "second"].map(design => run_command("reference.csp {design}").stdout)
    expect apart[0].contains("it can do: y") and apart[1].contains("it can do: x")
    expect run_command("reference.csp first second first").stdout == apart[0] + apart[1] + apart[0]
  })
}

test "a comment that ends in a lone CR doesn't get the next line's fault approved" with scenarios {
  with_tool(() => {
    write_file("steady", "event a R = a -> R")
    write_file("rogue", "event a, b\nD = a -> D -- usual\r  [] b -> D\n")
    expect run_command("steady rogue") == CommandResult {
      exit_code: 2,
      stderr: "rogue:2:20: a comment has to end with LF or CR LF, not this kind of line break\n",
    }
  })
}

// Writes a model that declares a charger's events on its first line.
fn write_charger(file: Str, lines: [Str]) {
  write_file(file, "event plug, power_on, unplug\n{lines.join("\n")}\n")
}

const idle = "Idle = plug -> power_on -> unplug -> Idle"
const panel = "Panel = plug -> power_on -> unplug -> Panel"
const self_test = "SelfTest = power_on -> STOP"

test "a charger whose parts come first isn't approved on its first part alone" with scenarios {
  with_tool(() => {
    write_charger("ref.csp", [idle])
    write_charger("parts.csp", [panel, self_test, "Charger = Panel ||| SelfTest"])
    write_charger("whole.csp", ["Charger = Panel ||| SelfTest", panel, self_test])
    expect run_command("ref.csp parts.csp whole.csp") == CommandResult {
      exit_code: 2,
      stdout: "whole.csp: can do something forbidden\n  after: (no events)\n"
        + "  it can do: power_on\n  the reference allows only: plug\n",
      stderr: "parts.csp:3:1: SelfTest is never used by Panel, the file's first process\n",
    }
  })
}

test "a reference with an unused process gives no verdicts" with scenarios {
  with_tool(() => {
    write_charger("ref.csp", [idle, "  Spare = plug -> Other", "Other = unplug -> Spare"])
    write_charger("good.csp", [panel])
    expect run_command("ref.csp good.csp") == CommandResult {
      exit_code: 2,
      stderr: "ref.csp:3:3: Spare is never used by Idle, the file's first process\n",
    }
  })
}

test "refused recursion is reported before an earlier unused process" with scenarios {
  with_tool(() => {
    write_charger("ref.csp", [idle])
    write_charger("loop.csp", [panel, self_test, "Loop = Loop [] plug -> STOP"])
    expect run_command("ref.csp loop.csp") == CommandResult {
      exit_code: 2,
      stderr: "loop.csp:4:1: Loop leads back to itself with no event or |~| on the way\n",
    }
  })
}

test "a charger isn't approved by hiding the event that's at fault" with scenarios {
  with_tool(() => {
    write_charger("ref.csp", [idle])
    write_charger("masked.csp", [`Charger = Panel ||| (SelfTest \ {power_on})`, panel, self_test])
    write_charger("good.csp", [panel])
    expect run_command("ref.csp masked.csp good.csp") == CommandResult {
      exit_code: 2,
      stdout: "good.csp: conforms\n",
      stderr: "masked.csp:2:33: power_on is public in the reference, so a design can't hide it\n",
    }
  })
}

test "a public event can't be hidden even if neither model does it" with scenarios {
  with_tool(() => {
    write_file("ref.csp", "event overheat, arc\nevent plug, power_on, unplug\n{idle}\n")
    write_charger("named.csp", [
      "event wire, overheat, arc",
      `Quiet = {wire, overheat, arc}`,
      `Charger = Panel \ {wire} \ Quiet`,
      panel,
    ])
    write_charger("quiet.csp", [
      "event overheat, arc",
      `Charger = Panel \ {unplug, overheat}`,
      panel,
    ])
    expect run_command("ref.csp named.csp quiet.csp") == CommandResult {
      exit_code: 2,
      stderr: "named.csp:4:28: arc is public in the reference, so a design can't hide it\n"
        + "quiet.csp:3:19: overheat is public in the reference, so a design can't hide it\n",
    }
  })
}

test "a design may hide its own events and the reference's hidden ones" with scenarios {
  with_tool(() => {
    write_charger("ref.csp", [
      "event audit",
      `Network = Idle \ {audit}`,
      "Idle = plug -> audit -> power_on -> unplug -> Idle",
    ])
    write_charger("fine.csp", [
      "event audit, wire, never, spare",
      `Unused = {plug, spare}`,
      `Charger = (Panel [| {power_on, never} |] Relay) \ {audit, wire}`,
      "Panel = plug -> audit -> power_on -> unplug -> Panel [] never -> Dead",
      "Relay = wire -> power_on -> Relay",
      "Dead = power_on -> STOP",
    ])
    expect run_command("ref.csp fine.csp ref.csp")
      == CommandResult { stdout: "fine.csp: conforms\nref.csp: conforms\n" }
  })
}

test "an unused process is reported before an earlier hidden public event" with scenarios {
  with_tool(() => {
    write_charger("ref.csp", [idle])
    write_charger("both.csp", [`Charger = Panel \ {power_on}`, panel, self_test])
    expect run_command("ref.csp both.csp") == CommandResult {
      exit_code: 2,
      stderr: "both.csp:4:1: SelfTest is never used by Charger, the file's first process\n",
    }
  })
}
