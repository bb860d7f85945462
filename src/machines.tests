// How the scenario tests read the two lists of changes, and the test machine that follows either.
import json
import server/scenarios { Reply }
import ./helpers { id, maintainer }
import ./state

pub table Feed | path: Str        | gone_field: Str {
  corpus       | "/changes"       | "retired"
  suite        | "/suite/changes" | "removed"
}

// `added` and `gone` have ids.
pub data FeedPage { added: List<Text>, gone: List<Text>, next: Int, history: Text, has_more: Bool }

pub fn Feed.ask(self, query: Str = "") -> Reply { maintainer().get("{@path}?{query}") }

pub fn Feed.page(self, query: Str = "") -> FeedPage { @read(@ask(query)) }

// Fails the test unless the reply is a page, with the right contents if it's the suite's.
pub fn Feed.read(self, reply: Reply) -> FeedPage {
  expect reply.status() == 200
  body = json.parse(reply.body)
  history = body.at("history").text()
  expect history.size <= 100 and history.percent_encode() == history
  FeedPage {
    added: match self {
      :corpus => body.at("added").decode<List<Text>>()
      :suite => body.at("added").items().map(entry => checked_id(entry))
    },
    gone: body.at(@gone_field).decode<List<Text>>(),
    next: body.at("next").int(),
    history,
    has_more: body.at("has_more").bool(),
  }
}

fn checked_id(entry: json.Node) -> Text {
  listed = entry.at("id").text()
  expect listed == state.id_of(entry.at("content").decode<List<u8>>())
  listed
}

pub fn Feed.says_to_start_over(self, query: Str) -> Bool {
  reply = @ask(query)
  reply.status() == 409 and reply.text_at("message").contains("empty your copy and start from 0")
}

// Whether the page lists just these inputs, in this order.
pub fn FeedPage.tells(self, added: [Str] = [], gone: [Str] = [], has_more: Bool = false) -> Bool {
  @added == added.map(it => id(it)) and @gone == gone.map(it => id(it)) and @has_more == has_more
}

// What a machine that has had this page sends with its next request.
pub fn FeedPage.cursor(self) -> Text { "since={@next}&history={@history}" }

pub data Machine { feed: Feed, ids: Set<Text> = Set(), since: Int = 0, history: Text? = none }

pub fn Machine.cursor(self) -> Text {
  if @history is some(history) { "since={@since}&history={history}" } else { "since={@since}" }
}

// Fetches one page, applies it and returns it.
pub fn Machine.visit(edit self, limit: Int = 1000) -> FeedPage {
  page = @feed.page("{@cursor()}&limit={limit}")
  @ids.extend(page.added)
  for gone in page.gone { _ = @ids.swap_remove(gone) }
  @since = page.next
  @history = page.history
  page
}

pub fn Machine.catch_up(edit self) {
  while @visit(limit: 2).has_more {}
}

pub fn Machine.holds_just(self, contents: [Text]) -> Bool {
  @ids == Set.of(contents.map(content => id(content)))
}
