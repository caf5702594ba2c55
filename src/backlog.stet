// The statements that a vendor has sent in this run but that haven't been answered. A script
// doesn't wait to see whether a statement ran. So if one doesn't, its sale can't go on or commit
// until it has been sent again.

// The texts from `answered` on are still owed. `latest` has where each text was last added, so that
// a line of a long batch needs no search.
type Sent { texts: List<Text> = [], answered: Size = 0, latest: Map<Text, Size> = Map() }
  where answered <= texts.size
  claim every text, at in @latest { at < @texts.size and @texts[at] == text }

fn Sent.owed(self) -> [Text] { @texts[@answered..] }

fn Sent.add(edit self, text: Str) {
  claim @owed().has(text) and every earlier in (old self).owed() { @owed().has(earlier) }

  if @latest.get(text) is some(at) and at >= @answered { return }
  @latest[text] = @texts.size
  @texts.push(text)
}

// Statements are sent again in their first order, so only the oldest can be answered.
fn Sent.answer(edit self, text: Str) {
  require @owed().first() == text
  claim every earlier in (old self).owed() { earlier == text or @owed().has(earlier) }

  @answered += 1
}

// `sale` is the one that the vendor's latest `begin` or `resume` named. What it sends before the
// first of those is in `unnamed`, and is owed to whichever sale that names.
pub type Backlog {
  pub readonly sale: Text? = none,
  unnamed: Sent = Sent {},
  by_sale: Map<Text, Sent> = Map(),
}

pub fn Backlog.new() -> Backlog { Backlog {} }

// The oldest comes first.
pub fn Backlog.owed(self, name: Str) -> [Text] {
  if @sale is none { return @unnamed.owed() }
  if @by_sale.get(name) is some(sent) { sent.owed() } else { [] }
}

pub fn Backlog.turn_to(edit self, name: Str) {
  if @sale is none { @by_sale[name] = replace(edit @unnamed, Sent {}) }
  @sale = name
}

pub fn Backlog.note_sent(edit self, text: Str) {
  edit sent = if @sale is some(name) { @by_sale.get_or_insert(name, Sent {}) } else { @unnamed }
  sent.add(text)
}

pub fn Backlog.note_answered(edit self, name: Str, text: Str) {
  edit sent = @by_sale[name]
  sent.answer(text)
  if sent.owed().is_empty() { @forget(name) }
}

pub fn Backlog.forget(edit self, name: Str) { _ = @by_sale.swap_remove(name) }
