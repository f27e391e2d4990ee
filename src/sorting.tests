// Where sorting puts a reply, and when it has one wait for a check. How a reply is read is tested
// in choice_rules.tests, range_rules.tests and wording_rules.tests.
import server/saved_state { Tx }
import server/scenarios
import ./access { ManagedGroup }
import ./branches
import ./corrections
import ./exchange
import ./fixtures { addressee, anns, numbered, opened, reply_id }
import ./groups { GroupNumber, Rule }
import ./intake
import ./people { ask_for_size, begin, sign_up, with_server }
import ./readings { read_ahead }
import ./seen { Seen }
import ./state { opening_question }

test "replies are sorted by their choices, and the doubtful ones wait" with scenarios {
  with_server(() => {
    desk = begin(sign_up("ann"))
    _ = desk.hears("Acme", "Yes please")
    _ = desk.hears("Bolt", "No, sorry")
    _ = desk.hears("Crane", "Medical: yes. Dental: no.")
    _ = desk.hears("Dyer", "Call me")
    _ = desk.add("Elm")
    expect desk.sorted() == "Yes: Acme | No: Bolt | waiting: Crane Dyer"

    board = desk.get("/questions/1")
    expect board.text_at("waiting.0.reason") == "fits_several"
    expect board.json_at("waiting.0.fits") == "[1,2]"
    expect board.text_at("waiting.1.reason") == "fits_none"
    expect board.text_at("waiting.1.text") == "Call me"
    expect board.int_at("unanswered.size") == 1 and board.text_at("unanswered.0.name") == "Elm"
    expect desk.get("/questions/2").status() == 404
  })
}

test "a client who answers again leaves their group, unless it's a retry" with scenarios {
  with_server(() => {
    desk = begin(sign_up("ann"))
    acme = desk.hears("Acme", "Yes")
    _ = acme.reply(1, "Yes")
    expect desk.sorted() == "Yes: Acme | No: | waiting:"

    acme.says("No")
    expect desk.sorted() == "Yes: | No: | waiting: Acme"
    expect desk.get("/questions/1").text_at("waiting.0.reason") == "wrote_again"
    expect desk.get("/questions/1").text_at("waiting.0.text") == "No"
  })
}

test "any reply joins a group that has no follow-up, and stays once one is written" with scenarios {
  with_server(() => {
    desk = begin(sign_up("ann"))
    acme = desk.hears("Acme", "Yes, see you in March")
    expect desk.sorted() == "Yes: Acme | No: | waiting:"
    _ = desk.follow_up(1, "To Yes")
    _ = desk.add_group("Other")
    expect desk.sorted() == "Yes: Acme | No: | Other: | waiting:"
    expect acme.sees()[2..] == ["To Yes"]
  })
}

test "redefining a group sends its follow-up only for the plain replies" with scenarios {
  with_server(() => {
    desk = ask_for_size()
    _ = desk.follow_up(1, "To Small")
    (acme, bolt) = (desk.hears("Acme", "60"), desk.hears("Bolt", "Call me on 60"))
    expect desk.reasons() == ["fits_none", "fits_none"]
    _ = desk.redefine(1, "Small", `[{"min":1,"max":100}]`)
    expect acme.sees()[2..] == ["To Small"] and bolt.sees().size == 2
    expect desk.reasons() == ["needs_check [1]"]
  })
}

test "a merge brings along a reply that isn't plain" with scenarios {
  with_server(() => {
    desk = ask_for_size()
    _ = desk.follow_up(1, "To Small")
    _ = desk.add_group("Medium", `[{"min":51,"max":200}]`)
    acme = desk.hears("Acme", "About 120 employees")
    expect desk.sorted() == "Small: | Medium: Acme | waiting:"
    expect desk.merge(2, into: 1).status() == 204
    expect desk.sorted() == "Small: Acme | waiting:"
    expect acme.sees()[2..] == ["To Small"]
    expect desk.get("/questions/1").json_at("groups.0.replies.0.by_hand") == "false"
  })
}

test "any reply joins a group whose follow-up its client has had" with scenarios {
  with_server(() => {
    desk = begin(sign_up("ann"))
    _ = desk.follow_up(1, "Which plan?", ["PPO"])
    _ = desk.reuse(3, question: 2)
    acme = desk.hears("Acme", "Yes")
    acme.says("PPO, same as last year")
    expect desk.sorted(2) == "PPO: Acme | waiting:" and acme.sees().size == 4
  })
}

test "a reply that needs a check is sorted again when the groups change" with scenarios {
  with_server(() => {
    desk = ask_for_size()
    _ = desk.follow_up(1, "To Small")
    acme = desk.hears("Acme", "12 staff")
    _ = desk.add_group("Tiny", `[{"max":20}]`)
    expect desk.reasons() == ["fits_several [1,2]"]
    _ = desk.remove(2)
    expect desk.reasons() == ["needs_check [1]"] and acme.sees().size == 2

    _ = desk.put_in(1, desk.reply_of(desk.hears("Bolt", "We have 12 staff")), learn: true)
    expect desk.sorted() == "Small: Acme Bolt | waiting:"
    expect acme.sees()[2..] == ["To Small"]
  })
}

test "rewriting a follow-up doesn't send it for a reply that needs a check" with scenarios {
  with_server(() => {
    desk = ask_for_size()
    _ = desk.follow_up(1, "To Small")
    acme = desk.hears("Acme", "Back on Jan 15")
    _ = desk.withdraw(1)
    expect desk.follow_up(1, "To Small, without the typo").int_at("sent") == 0
    expect desk.reasons() == ["needs_check [1]"] and acme.sees().size == 2
  })
}

// The last test builds each reply from what a rule asks for, so it knows whether that's plain
// without reading it.
table Ask            | clauses: Str {
  choice             | "Yes"
  refusal            | "No"
  range              | "12"
  percentage         | "2.5%"
  choice_and_range   | "Yes|$12"
  wording            | "keep dental|drop vision|review pricing"
  choice_and_wording | "Yes|renew medical|same carrier"
}

fn Ask.rule(self) -> Rule {
  example = @clauses.replace("|", ", ")
  match self {
    :choice | :refusal => Rule { choice: example }
    :range | :percentage => Rule { min: 1, max: 50 }
    :choice_and_range => Rule { choice: "Yes", min: 1 }
    :wording => Rule { wording: example }
    :choice_and_wording => Rule { choice: "Yes", wording: example }
  }
}

const fillers: [Str] = ["please", "Thank you", "we will", "Hi there", "I think so"]

// Most of these are in none of the sorter's lists of words.
const meaningful: [Str] = [
  "unable",
  "pending approval",
  "until January",
  "cancelling",
  "undecided",
  "never",
  "after",
  "30",
  "yes",
  "dental",
  "👎",
  "jamais",
]

// Each picks a clause, and where it goes.
type Insertions = List<(u8, u8)> where it.size <= 2

fn insert(edit clauses: List<Text>, insertions: Insertions, from: [Str]) {
  for (pick, at) in insertions {
    clauses.insert(Int(at) % (clauses.size + 1), from[Int(pick) % from.size])
  }
}

// The ways in which sorting can bring a reply to a group that has a follow-up. A rival is a second
// group that the reply fitted too.
type Way = arrives | redefined | learned | rival_removed | rival_redefined | rival_merged

fn group(state: State, number: Int) -> ManagedGroup {
  access.group_in(state, anns(state), GroupNumber(number))
}

fn redefine(edit state: State, number: Int, rules: [Rule]) {
  corrections.redefine(edit state, group(state, number), "Group", rules, Readings(), Moment.epoch())
}

fn reply(edit state: State, edit tx: Tx, client: Text, text: Str) {
  _ = intake.receive(edit state, edit tx, addressee(state, client), 1, text)
}

// Returns the state after Acme's reply has been sorted in this way. Group 1 has a follow-up.
fn sorted_in(way: Way, ask: Ask, text: Str) -> State {
  var state = opened(), tx = saved_state.fake_tx("ann", Moment.epoch())
  has_rival = way is :rival_removed | :rival_redefined | :rival_merged
  redefine(edit state, 1, if way is :redefined | :learned { [] } else { [ask.rule()] })
  redefine(edit state, 2, if has_rival { [ask.rule()] } else { [] })
  (target, rival) = (group(state, 1), group(state, 2))
  follow_up = branches.add_question(edit state, "c", numbered(2))
  _ = follow_ups.attach(edit state, target, follow_up, Seen(), Readings(), tx.now)
  reply(edit state, edit tx, "acme", text)

  readings = read_ahead(state, ("c", opening_question))
  match way {
    :arrives => {}
    :redefined => redefine(edit state, 1, [ask.rule()])
    :learned => {
      reply(edit state, edit tx, "bolt", ask.clauses.replace("|", ", "))
      corrections.learn(edit state, target, [reply_id(state, :bolt, 1)], readings, tx.now)
    }
    :rival_removed => corrections.remove(edit state, rival, readings, tx.now)
    :rival_redefined => redefine(edit state, 2, [])
    :rival_merged => corrections.merge(edit state, rival, target, Seen(), readings, tx.now)
  }

  state
}

test "however a reply comes to be sorted, it's sent the follow-up exactly if it's plain" (
  ask: Ask,
  is_reversed: Bool,
  padding: Insertions,
  additions: Insertions,
) {
  asked = ask.clauses.split('|').map(clause => Text(clause))
  var clauses = if is_reversed { asked.reversed() } else { copy asked }
  is_in_order = clauses == asked
  insert(edit clauses, padding, fillers)
  insert(edit clauses, additions, meaningful)
  text = clauses.join(", ")

  for way in Way.all {
    has_wording = ask.rule().wording is not none or way is :learned
    is_plain = additions.is_empty() and (is_in_order or not has_wording)
    state = sorted_in(way, ask, text)
    messages = exchange.of(state, addressee(state, "acme")).messages.map(each => each.text)
    expect messages[2..] == if is_plain { ["Question 2"] } else { [] }
    expect state.answers.get(("c", opening_question, "acme"))?.place.group()
      == if is_plain { some(GroupNumber(1)) } else { none }
  }
}
