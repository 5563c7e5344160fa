// Sample deals for the tests in state/.
import ./wording

const deadline: Moment = Moment.epoch() + 1h

// There's a grant for each part of `languages`, as in "French+non-exclusive Thai".
fn grants_in(languages: Str) -> Grants {
  languages.split('+').map(language => {
    wording.parse("{language} audio, Canada, from 2030 for five years", none) catch e {
      panic("{e.message}")
    }
  })
}

fn sample(languages: Str, status: Status) -> Deal {
  Deal {
    title: "dune",
    buyer: "Lizzie",
    grants: grants_in(languages),
    staff: "ann",
    made: Moment.epoch(),
    status,
  }
}

fn replacing(languages: Str) -> Amendment {
  Amendment { revision: 1, change: :replace(grants_in(languages)), hold_seconds: none }
}
