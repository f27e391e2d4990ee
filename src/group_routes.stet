// The routes by which a manager corrects the groups. Any of them may bring a reply into a group
// that has a follow-up, which is then sent.
import json { Json }
import server/http { Created, Reply, Request, Response, SignedIn }
import server/verbs { Verbs }
import ./access
import ./corrections { Basis }
import ./groups { GroupNumber, Rule }
import ./question { Name }
import ./readings { Readings, read_ahead_for_group, read_ahead_for_question }
import ./seen { Seen }
import ./state { database }
import ./thread { QuestionNumber }

pub fn add_routes(edit router: http.Router<Text>) {
  // allow(mass-assignment): the manager writes every field of a rule.
  router.write("POST /conversations/:id/questions/:question/groups", add)

  // allow(mass-assignment): the same.
  router.write("PUT /conversations/:id/groups/:group", redefine)
  router.write("DELETE /conversations/:id/groups/:group", remove)
  router.write("POST /conversations/:id/groups/:group/merge", merge)
  router.write("POST /conversations/:id/groups/:group/replies", put_in)
  router.write("POST /conversations/:id/questions/:question/waiting", hold)
  router.write("POST /conversations/:id/questions/:question/sort", sort)
}

data Definition is Json { name: Name, rules: List<Rule> }
data Added is Json { number: GroupNumber }

fn add(
  caller: SignedIn<Text>,
  request: Request,
  id: Str,
  question: QuestionNumber,
  new: Definition,
) -> Response {
  readings = read_ahead_for_question(caller, request, id, question)
  database.write(request, caller, (state, tx) => {
    managed = access.question_in(state, access.writable(state, tx, id), question)
    number = corrections.add(edit state, managed, new.name, new.rules, readings, tx.now)
    Created(Added { number }).respond()
  })
}

fn redefine(
  caller: SignedIn<Text>,
  request: Request,
  id: Str,
  group: GroupNumber,
  new: Definition,
) -> Response {
  readings = read_ahead_for_group(caller, request, id, group)
  database.write(request, caller, (state, tx) => {
    managed = access.group_in(state, access.writable(state, tx, id), group)
    corrections.redefine(edit state, managed, new.name, new.rules, readings, tx.now)
    http.empty(204)
  })
}

fn remove(caller: SignedIn<Text>, request: Request, id: Str, group: GroupNumber) -> Response {
  readings = read_ahead_for_group(caller, request, id, group)
  database.write(request, caller, (state, tx) => {
    managed = access.group_in(state, access.writable(state, tx, id), group)
    corrections.remove(edit state, managed, readings, tx.now)
    http.empty(204)
  })
}

data Merge is Json { into: GroupNumber, seen: List<Text>? = none }

fn merge(
  caller: SignedIn<Text>,
  request: Request,
  id: Str,
  group: GroupNumber,
  wanted: Merge,
) -> Response {
  seen = Seen(wanted.seen)
  readings = read_ahead_for_group(caller, request, id, group)
  database.write(request, caller, (state, tx) => {
    conversation = access.writable(state, tx, id)
    source = access.group_in(state, conversation, group)
    target = access.group_in(state, conversation, wanted.into)
    corrections.merge(edit state, source, target, seen, readings, tx.now)
    http.empty(204)
  })
}

// Learning is asked for, since a group of one may have a follow-up that's meant for nobody else.
data Move is Json { replies: List<Text>, learn: Bool = false }

fn put_in(
  caller: SignedIn<Text>,
  request: Request,
  id: Str,
  group: GroupNumber,
  move: Move,
) -> Response {
  readings = if move.learn { read_ahead_for_group(caller, request, id, group) } else { Readings() }
  database.write(request, caller, (state, tx) => {
    managed = access.group_in(state, access.writable(state, tx, id), group)
    corrections.put_in(edit state, managed, move.replies, tx.now)
    if move.learn {
      corrections.learn(edit state, managed, move.replies, readings, tx.now)
    }

    http.empty(204)
  })
}

data Hold is Json { replies: List<Text> }

fn hold(
  caller: SignedIn<Text>,
  request: Request,
  id: Str,
  question: QuestionNumber,
  held: Hold,
) -> Response {
  database.write(request, caller, (state, tx) => {
    managed = access.question_in(state, access.writable(state, tx, id), question)
    corrections.hold(edit state, managed, held.replies, tx.now)
    http.empty(204)
  })
}

type GroupCount = Int where 1 <= it <= 20
data Sort is Json { by: Basis, groups: GroupCount = 5 }
data Sorted is Json { added: List<GroupNumber> }

fn sort(
  caller: SignedIn<Text>,
  request: Request,
  id: Str,
  question: QuestionNumber,
  wanted: Sort,
) -> Response {
  readings = read_ahead_for_question(caller, request, id, question)
  database.write(request, caller, (state, tx) => {
    managed = access.question_in(state, access.writable(state, tx, id), question)
    added =
      corrections.add_suggested(edit state, managed, wanted.by, wanted.groups, readings, tx.now)
    http.json_of(200, Sorted { added })
  })
}
