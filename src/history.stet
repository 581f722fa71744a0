// A log's accepted and refused uploads, and its forks, for auditors.
import error
import json { Json }
import server/attachments
import server/http { Anyone, IfSignedIn, Request }
import server/verbs { Verbs }
import ./fork_list
import ./state { database, State }
import ./views { ForkView, PageSize, UploadView }

pub fn add_routes(edit router: http.Router<Text>) {
  router.read("GET /logs/:name/uploads", list)
  router.read("GET /logs/:name/uploads/:number", show)
  router.stream("GET /logs/:name/uploads/:number/segment", download)
  router.read("GET /logs/:name/forks", list_forks)
}

data Wanted is http.Query { from: Text = "", limit: PageSize = 50, only_rewinds: Bool = false }

data UploadPage { uploads: List<UploadView>, next: Text? }
UploadPage is Json { writes_null = true }

// Rewinds have an index, so that a publisher can't bury one under later uploads.
fn list(_: Anyone, request: Request, name: Str, wanted: Wanted) -> UploadPage {
  database.read(request, state => {
    if not state.logs.has(name) { fail error.not_found() }
    page = if wanted.only_rewinds {
      rows = state.uploads.all_with_key(it => it.rewind, name)
      rows.page(wanted.from, wanted.limit, (key, upload) => UploadView.at(state, key, upload))
    } else {
      rows = state.uploads.all().under(name)
      rows.page(wanted.from, wanted.limit, (key, upload) => UploadView.at(state, key, upload))
    }

    UploadPage { uploads: page.items, next: page.next }
  })
}

fn show(_: Anyone, request: Request, name: Str, number: Int) -> UploadView {
  database.read(request, state => {
    UploadView.at(state, (name, number), error.found(state.uploads.get((name, number))))
  })
}

// A page's `next` is the number of its last fork. As in the history, any other text gets the first
// page.
data WantedForks is http.Query { from: Text = "", limit: PageSize = 50 }

data ForkPage { forks: List<ForkView>, next: Text? }
ForkPage is Json { writes_null = true }

fn list_forks(_: Anyone, request: Request, name: Str, wanted: WantedForks) -> ForkPage {
  last = Size.of(wanted.from.to_int() else 0) else 0
  database.read(request, state => {
    if not state.logs.has(name) { fail error.not_found() }
    forks = ForkView.after(state, name, last, wanted.limit)
    has_more = last + forks.size < fork_list.count(state, name)
    ForkPage { forks, next: if has_more { "{last + forks.size}" } else { none } }
  })
}

// Fails with 404 if there's no such log or upload, and with 403 if the segment isn't for this
// reader.
fn segment_for(state: State, member_id: Str?, name: Str, number: Int) -> attachments.File {
  claim succeeds
    == (state.logs.row(name) is some(log)
      and state.uploads.row((name, number)) is some(upload)
      and (member_id == log.owner
        or (log.has_public_segments
          and (upload.verdict is :accepted(_) or not state.is_old_news((name, number), upload)))))
  claim if succeeds {
    state.uploads.row((name, number)) is some(upload) and identical(result, upload.segment)
  }

  // Text that others can read is part of the signed tree, or came with a signed head that the
  // history didn't show yet.
  claim if succeeds
      and member_id != state.logs.row(name)?.owner
      and state.uploads.row((name, number)) is some(upload)
      and upload.verdict is :refused(reason) {
    reason != :bad_signature and every at: Int {
      if at < number and state.uploads.row((name, at)) is some(earlier) and earlier.is_signed() {
        earlier.head != upload.head
      }
    }
  }

  log = error.found(state.logs.get(name))
  if not log.has_public_segments and member_id != log.owner {
    fail error.forbidden("only the log's owner may read its segments")
  }

  // An API key alone is enough to send old news, and a refused segment may hold any text.
  upload = error.found(state.uploads.get((name, number)))
  is_refused_old_news = upload.verdict is :refused(_) and state.is_old_news((name, number), upload)
  if is_refused_old_news and member_id != log.owner {
    fail error.forbidden("only the log's owner may read the segment of refused old news")
  }

  upload.segment
}

fn download(by: IfSignedIn<Text>, edit out: http.Stream, request: Request, name: Str, number: Int) {
  claim before attachments.send(_, _, file, _, _, _) {
    any segment_for(_, member_id, _, _) returned allowed {
      member_id == by.caller?.id and identical(file, allowed)
    }
  }

  segment = database.read(request, state => segment_for(state, by.caller?.id, name, number))
  attachments.send(
    request,
    database.upload_folder(),
    segment,
    "application/octet-stream",
    "{name}-{number}.log",
    edit out,
  )
}
