// Shows the brackets and their bands, so that people can see what samples are judged by.
import server/http { SignedIn }
import server/verbs { Verbs }
import ./chemistry { Bracket }

pub fn add_routes(edit router: http.Router<Text>) { router.read("GET /bands", list_bands) }

fn list_bands(_: SignedIn<Text>) -> List<Bracket> { copy chemistry.stand_ins }
