// The statements that a vendor has sent in this run but that haven't been answered. A script
// doesn't wait to see whether a statement ran. So if one doesn't, its sale can't go on or commit
// until it has been sent again.

// `sale` is the one that the vendor's latest `begin` or `resume` named. What it sends before the
// first of those is in `unnamed`, and is owed to whichever sale that names.
pub type Backlog {
  pub readonly sale: Text? = none,
  unnamed: List<Text> = [],
  by_sale: Map<Text, List<Text>> = Map(),
}

pub fn Backlog.new() -> Backlog { Backlog {} }

// The oldest comes first.
pub fn Backlog.owed(self, name: Str) -> [Text] {
  if @sale is none { return @unnamed }
  if @by_sale.get(name) is some(texts) { texts } else { [] }
}

pub fn Backlog.turn_to(edit self, name: Str) {
  if @sale is none { @by_sale[name] = replace(edit @unnamed, []) }
  @sale = name
}

pub fn Backlog.note_sent(edit self, text: Str) {
  edit texts = if @sale is some(name) { @by_sale.get_or_insert(name, []) } else { @unnamed }
  _ = texts.push_unique(text)
}

pub fn Backlog.note_answered(edit self, name: Str, text: Str) {
  edit texts = @by_sale[name]
  texts.retain(owed => owed != text)
  if texts.is_empty() { @forget(name) }
}

pub fn Backlog.forget(edit self, name: Str) { _ = @by_sale.swap_remove(name) }
