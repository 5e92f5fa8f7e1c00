// The routes by which clerks send hours.
import json { Json }
import server/http { SignedIn }
import server/verbs { Verbs }
import ./local_time
import ./phrase/reading { Phrase, read_phrase }
import ./views { ReadingView, view_reading }

pub fn add_routes(edit router: http.Router<Text>) { router.read("POST /readings", try_phrase) }

data Trial is Json { hours: Phrase }

// Lets a clerk see how a phrase would be read, without saving anything.
fn try_phrase(_: SignedIn<Text>, trial: Trial) -> ReadingView {
  view_reading(trial.hours, read_phrase(trial.hours, local_time.today()))
}
