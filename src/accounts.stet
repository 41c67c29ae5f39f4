// The committee's accounts. The chair comes from the server's settings, and adds the other members.
import error
import json { Json }
import server/account
import server/http { Anyone, NoLimit, Request, Response, SignedIn, Staff }
import server/members
import server/verbs { Verbs }
import ./state { chair_role, database }

pub fn add_routes(edit router: http.Router<Text>) {
  router.write("POST /logout", log_out)
  router.read("GET /members", list)
  router.write("DELETE /members/:id", remove)

  // These hash a password, so they get a longer time limit.
  router.with(members.slow, group => {
    group.write("POST /login", log_in)
    group.write("PUT /me/password", change_password)
    group.write("POST /members", add)
  })
}

// server/members limits attempts itself.
fn log_in(_: Anyone<NoLimit>, request: Request) -> Response {
  members.log_in_by_name(request, database)
}

fn log_out(caller: SignedIn<Text>, request: Request) -> Response {
  members.log_out(request, caller, database)
}

data Passwords is Json { password: account.Password, new_password: account.Password }

fn change_password(caller: SignedIn<Text>, request: Request, sent: Passwords) -> Response {
  members.new_password(
    request,
    caller,
    sent.password,
    sent.new_password,
    database,
    (_, member) => member.to_response(),
  )
}

data MemberView is Json { id: Text, name: Text, is_chair: Bool }
data Committee is Json { members: List<MemberView> }

fn view(member: members.Member) -> MemberView {
  MemberView { id: member.id, name: member.name, is_chair: member.role >= chair_role }
}

fn list(_: SignedIn<Text>) -> Committee {
  Committee { members: database.members().list().items.map(member => view(member)) }
}

data NewMember is Json { name: Text, password: Text }

fn add(chair: Staff<Text>, request: Request, new: NewMember) -> Response {
  password = members.hash_password(new.password, database)
  database.write(request, chair, (_, tx) => {
    member = members.add_account(edit tx, new.name, password, database)
    http.json_of(201, view(member.to_member()))
  })
}

// A chair may remove another chair, which is how the office changes hands. Nobody may remove
// themselves, so one chair is always left.
fn remove(chair: Staff<Text>, request: Request, id: Str) -> Response {
  database.write(request, chair, (_, tx) => {
    _ = error.found(tx.members.get(id))
    if id == tx.user_id {
      fail error.conflict("A chair can't remove themselves.", code: "is_self")
    }

    members.remove_account(edit tx, id, members.allowed_by_app(), database)
    http.empty(204)
  })
}
