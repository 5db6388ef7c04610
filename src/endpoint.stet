// The first argument of the verbs that this program adds to the library's, in reads.stet and
// additions.stet.
import type_parts
import server/http { Input, SignedIn }

// A method and a path for a signed-in sailor, such as "GET /routes/:id". The compiler checks it
// against A, which is the handler's inputs.
pub type Endpoint<V, A> { pub readonly planned: read http.Planned<V, SignedIn<Text>> }

pub Endpoint<V: http.Verb, A: record of Input> is FromLiteral<()> {
  fn plan(pieces: [Str], _known: [type_parts.Nothing?]) -> http.Planned<V, SignedIn<Text>>
      fails type_parts.Refused {
    http.plan<V, Text, SignedIn<Text>>(pieces[0], [], http.taken_by<A>, http.Takes.new())
  }

  fn fill(plan: http.Planned<V, SignedIn<Text>>, .._holes: ()) -> Endpoint<V, A> {
    Endpoint { planned: plan }
  }
}
