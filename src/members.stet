// The admin adds the group's members, and hands out their tokens.
import error
import json { Json }
import unicode
import server/auth
import server/db { Page, Tx }
import server/http
import server/verbs { Verbs }
import ./access { Admin, Member, Profile, Role }
import ./inputs { Line, Paging }

pub fn add_routes(edit router: http.Router<Text>) {
  // A token is never stored, so a retry can't be sent the same one.
  router.change("POST /members", add_member, key: :ignored)
  router.change("POST /members/:id/token", replace_token, key: :ignored)
  router.read("GET /members", list_members)
}

type GrantedRole = Role where it != :admin, "must be member or editor"
data NewMember is Json { name: Line, role: GrantedRole }

fn add_member(admin: Admin, edit tx: Tx, new: NewMember) -> http.Response {
  token = auth.new_token()
  id = tx.execute_one<Int>("""
    insert into {access.members_for_admin(admin)} (name, name_key, role, token_hash)
    values ({unicode.trim(new.name)}, {unicode.name_key(new.name)}, {new.role}, {token.hash})
    on conflict (name_key) do nothing returning id
    """)
    else fail error.conflict("Another member has that name.", code: "name_taken")

  http.json(201, json.object().put("id", id).finish()).with_token("token", token)
}

// The member's last token stops working. The admin's own is a setting, and can't be replaced here.
fn replace_token(admin: Admin, edit tx: Tx, id: Int) -> http.Response {
  token = auth.new_token()
  tx.must_change("""
    update {access.members_for_admin(admin)} set token_hash = {token.hash}
    where id = {id} and role <> 'admin'
    """)
  http.json_with_token(201, "token", token)
}

fn list_members(_: Member, paging: Paging) -> Page<Profile> {
  db.page<Profile>(access.profiles(), "id", paging.page())
}
