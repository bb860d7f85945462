// Who may do what. Maintainers' tokens come from a setting, and everyone else has a key that a
// maintainer issued.
import codec
import server/auth
import server/config
import server/http
import server/verbs
import ./state { contributor_role, database, maintainer_role }

pub type Reader = http.SignedIn<Text>
pub type Contributor = verbs.HasRole<Text, contributor_role>
pub type Maintainer = http.Staff<Text>

pub fn sign_in(maintainers: config.Tokens, request: http.SignInRequest) -> auth.SignIn<Text> {
  if auth.verify_token(request.bearer(), maintainers) is some(proof) {
    return auth.by_proof(proof, maintainer_role)
  }

  auth.by_hash(request.bearer(), hash => {
    (name, key) = database.state().keys.find(it => it.hash, codec.hex(hash)) else return :unknown

    // The prefix keeps a holder apart from a maintainer who has the same name.
    :found("holder:{name}", key.role.rank)
  })
}
