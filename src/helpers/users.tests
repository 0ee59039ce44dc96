// The people in a scene: joining, signing in, and their names and profiles.
//
// `Server.FILE.NAME(…)` makes the call that the page would. A client's `send` sends it and returns
// the result, or fails as it would on the page. `post_call` returns the whole reply.
import calls { Edit }
import test_tabs { BrowserTab }
import server/scenarios {
  Checkpoint, Reply, TestClient, anonymous, as_user, becomes_true, checkpoint, last_as_reply,
}
import ../../share/joining { anyone_may_join }
import ../account
import ../people
import ../profile { Profile }
import ../reset
import ../roles { Role }
import ../state { Address, UserName }

// Has someone join, with an address.
pub fn player(name: Str) -> TestClient {
  client = joined(name)
  set_profile(client, "1 {name} Street")
  client
}

// Has someone join, with no address.
pub fn joined(name: Str) -> TestClient {
  if not anyone_may_join { return invited(name).0 }
  since = checkpoint()
  _ = post_join(name, none)
  as_user(name).with_login(post_join(name, mailed_code(name, since)))
}

// Returns someone whom the admin has invited, and their account's id.
pub fn invited(name: Str, role: Role = :player) -> (TestClient, Text) {
  (admin, since) = (signed_in("admin"), checkpoint())
  admin.send(Server.people.invite(name, email_of(name), role))
  anonymous().send(Server.reset.set_password(mailed_code(name, since), "a-password"))
  (signed_in(name), id_of(admin, name))
}

// The settings in `play` add an admin, who is `signed_in("admin")`.
pub fn signed_in(name: Str) -> TestClient {
  signing_in = Server.account.sign_in(email_of(name), "a-password")
  as_user(name).with_login(anonymous().post_call(signing_in))
}

pub fn email_of(name: Str) -> Text { "{name.lower_ascii()}@example.com" }

pub fn own_id(client: TestClient) -> Text { client.send(Server.account.me()).id }

pub fn id_of(staff: TestClient, name: Str) -> Text {
  everyone = staff.send(Server.people.list())
  copy (everyone.first_where(it => it.email == email_of(name)) else panic("not listed")).id
}

pub fn post_join(name: Str, code: Text?) -> Reply {
  anonymous().post_call(Server.account.join(name, email_of(name), "a-password", code))
}

// Returns the code in the newest mail to them, which starts with that or with a link that ends in
// it.
pub fn mailed_code(name: Str, since: Checkpoint) -> Text {
  to_them: Text = "MAIL {email_of(name)}"
  expect becomes_true(20s, () => not since.outgoing_calls(to_them).is_empty())
  line = copy last_as_reply(since.outgoing_calls(to_them)).body.lines()[0]
  Text(line.cut('#').1 else line)
}

pub fn join_by_form(tab: BrowserTab, name: Str) {
  if not anyone_may_join {
    _ = invited(name)
    return sign_in_by_form(tab, name, "a-password")
  }

  tab.click("Create an account")
  tab.type("Email", email_of(name))
  tab.type("Name", name)
  tab.type("Password", "a-password")
  since = checkpoint()
  tab.click("Join")
  tab.type("Code", mailed_code(name, since))
  tab.click("Join")
}

pub fn sign_in_by_form(tab: BrowserTab, name: Str, password: Str) {
  tab.type("Email", email_of(name))
  tab.type("Password", password)
  tab.click("Sign in")
}

pub fn set_profile(player: TestClient, address: Address?, zone: Text? = none) {
  saved = player.send(Server.profile.mine())
  _ = player.send(Server.profile.update(Edit.of(saved, Profile { ..saved, address, zone })))
}

pub fn rename(player: TestClient, name: UserName) {
  saved = player.send(Server.profile.mine())
  _ = player.send(Server.profile.update(Edit.of(saved, Profile { ..saved, name })))
}

// Each is repeated to make a name of 100 characters. The last is wider than any letter.
pub const fillers: List<Text> = ["W", "WWWWWWWWWWWW ", "Li ", "棋", "שלום ", "‱"]

pub fn longest_name(filler: Str) -> UserName {
  UserName(filler.repeat(100).chars.list()[..100].map(it => "{it}").join(""))
}
