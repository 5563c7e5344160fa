// The requests that change something. Each returns its reply only once the change is on disk.
import error
import server/rules
import ./replies { Reply, TitleReply }
import ./requests { AddTitle }
import ./state { database }

pub fn add_title(request: AddTitle) -> Reply fails error.Error {
  title = database.change(rules.no_caller(), (state, _) => state.add_title(request.title))
  :title(TitleReply { title: title.name })
}
