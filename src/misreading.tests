// Nobody is sent a follow-up for words that the service had to guess at. Each reply here is built
// from what a rule asks for, so the test knows whether it's plain without reading it.
import server/saved_state { Tx }
import ./access { ManagedGroup }
import ./corrections
import ./exchange
import ./follow_ups
import ./groups { GroupNumber, Rule }
import ./model { addressee, anns, numbered, opened, reply_id }
import ./readings { Readings, read_ahead }
import ./seen { Seen }
import ./sorting
import ./state { State, opening_question }

table Ask            | clauses: Str {
  choice             | "Yes"
  refusal            | "No"
  range              | "12"
  percentage         | "2.5%"
  choice_and_range   | "Yes|$12"
  wording            | "keep dental|drop vision|review pricing"
  choice_and_wording | "Yes|renew medical|same carrier"
}

fn Ask.rule(self) -> Rule {
  example = @clauses.replace("|", ", ")
  match self {
    :choice | :refusal => Rule { choice: example }
    :range | :percentage => Rule { min: 1, max: 50 }
    :choice_and_range => Rule { choice: "Yes", min: 1 }
    :wording => Rule { wording: example }
    :choice_and_wording => Rule { choice: "Yes", wording: example }
  }
}

const fillers: [Str] = ["please", "Thank you", "we will", "Hi there", "I think so"]

// Most of these are in none of the sorter's lists of words.
const meaningful: [Str] = [
  "unable",
  "pending approval",
  "until January",
  "cancelling",
  "undecided",
  "never",
  "after",
  "30",
  "yes",
  "dental",
  "👎",
  "jamais",
]

// Each picks a clause, and where it goes.
type Insertions = List<(u8, u8)> where it.size <= 2

fn insert(edit clauses: List<Text>, insertions: Insertions, from: [Str]) {
  for (pick, at) in insertions {
    clauses.insert(Int(at) % (clauses.size + 1), from[Int(pick) % from.size])
  }
}

// The ways in which sorting can bring a reply to a group that has a follow-up. A rival is a second
// group that the reply fitted too.
type Way = arrives | redefined | learned | rival_removed | rival_redefined | rival_merged

fn group(state: State, number: Int) -> ManagedGroup {
  access.group_in(state, anns(state), GroupNumber(number))
}

fn redefine(edit state: State, number: Int, rules: [Rule]) {
  corrections.redefine(edit state, group(state, number), "Group", rules, Readings(), Moment.epoch())
}

fn reply(edit state: State, edit tx: Tx, client: Text, text: Str) {
  _ = sorting.receive(edit state, edit tx, addressee(state, client), 1, text)
}

// Returns the state after Acme's reply has been sorted in this way. Group 1 has a follow-up.
fn sorted_in(way: Way, ask: Ask, text: Str) -> State {
  var state = opened(), tx = saved_state.fake_tx("ann", Moment.epoch())
  has_rival = way is :rival_removed | :rival_redefined | :rival_merged
  redefine(edit state, 1, if way is :redefined | :learned { [] } else { [ask.rule()] })
  redefine(edit state, 2, if has_rival { [ask.rule()] } else { [] })
  (target, rival) = (group(state, 1), group(state, 2))
  follow_up = sorting.add_question(edit state, "c", numbered(2))
  _ = follow_ups.attach(edit state, target, follow_up, Seen(), Readings(), tx.now)
  reply(edit state, edit tx, "acme", text)

  readings = read_ahead(state, ("c", opening_question))
  match way {
    :arrives => {}
    :redefined => redefine(edit state, 1, [ask.rule()])
    :learned => {
      reply(edit state, edit tx, "bolt", ask.clauses.replace("|", ", "))
      corrections.learn(edit state, target, [reply_id(state, :bolt, 1)], readings, tx.now)
    }
    :rival_removed => corrections.remove(edit state, rival, readings, tx.now)
    :rival_redefined => redefine(edit state, 2, [])
    :rival_merged => corrections.merge(edit state, rival, target, Seen(), readings, tx.now)
  }

  state
}

test "however a reply comes to be sorted, it's sent the follow-up exactly if it's plain" (
  ask: Ask,
  is_reversed: Bool,
  padding: Insertions,
  additions: Insertions,
) {
  asked = ask.clauses.split('|').map(clause => Text(clause))
  var clauses = if is_reversed { asked.reversed() } else { copy asked }
  is_in_order = clauses == asked
  insert(edit clauses, padding, fillers)
  insert(edit clauses, additions, meaningful)
  text = clauses.join(", ")

  for way in Way.all {
    has_wording = ask.rule().wording is not none or way is :learned
    is_plain = additions.is_empty() and (is_in_order or not has_wording)
    state = sorted_in(way, ask, text)
    seen = exchange.of(state, addressee(state, "acme")).messages.map(each => each.text)
    expect seen[2..] == if is_plain { ["Question 2"] } else { [] }
    expect state.answers.get(("c", opening_question, "acme"))?.place.group()
      == if is_plain { some(GroupNumber(1)) } else { none }
  }
}
