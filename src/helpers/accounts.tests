// Signing in, and inviting people.
import test_tabs { BrowserTab }
import server/scenarios {
  anonymous, as_user, becomes_true, checkpoint, Checkpoint, last_as_reply, TestClient,
}
import ../account
import ../people
import ../reset
import ../roles { Role }

// The settings in `play` add Olive, who owns the firm.
pub fn owner() -> TestClient { signed_in("olive") }

pub fn driver(name: Str) -> TestClient { invited(name).0 }

// Returns someone whom the owner has invited, and their account's id.
pub fn invited(name: Str, role: Role = :driver) -> (TestClient, Text) {
  olive = owner()
  accept(send_invitation(olive, name, role))
  (signed_in(name), id_of(olive, name))
}

// Returns the code in their link.
pub fn send_invitation(sender: TestClient, name: Str, role: Role) -> Text {
  since = checkpoint()
  sender.send(Server.people.invite(name, "{name}@example.com", role))
  mailed_code(name, since)
}

// Returns the code in the newest mail to them, which starts with a link that ends in it.
pub fn mailed_code(name: Str, since: Checkpoint) -> Text {
  to_them: Text = "MAIL {name.lower_ascii()}@example.com"
  expect becomes_true(20s, () => not since.outgoing_calls(to_them).is_empty())
  line = copy last_as_reply(since.outgoing_calls(to_them)).body.lines()[0]
  Text(line.cut('#').1 else line)
}

pub fn accept(code: Str) {
  anonymous().send(Server.reset.set_password(code, "a-password"))
}

pub fn id_of(asker: TestClient, name: Str) -> Text {
  everyone = asker.send(Server.people.list())
  copy (everyone.first_where(it => it.email == "{name}@example.com") else panic("not listed")).id
}

pub fn signed_in(name: Str) -> TestClient {
  signing_in = Server.account.sign_in("{name}@example.com", "a-password")
  as_user(name).with_login(anonymous().post_call(signing_in))
}

pub fn sign_in_by_form(tab: BrowserTab, name: Str, password: Str) {
  tab.type("Email", "{name}@example.com")
  tab.type("Password", password)
  tab.click("Sign in")
}
