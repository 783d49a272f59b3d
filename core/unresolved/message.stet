// A failure's message, which leaves out most of a long chain.

part of unresolved

// How many requests a message shows from the start of a chain.
const opening_size = 5

// How many it shows from the end of one that leads to a missing or circular request.
const closing_size = 50

// How many it shows on each side of the turn.
const turn_margin = 4

Unresolved is Shown {
  fn text(self) -> Text {
    // However long the chain and its requests are, the message is short enough for a log.
    claim result.size <= 14_000

    last = @summary_at(@chain.size - 1)
    match @reason {
      :missing if @beneath is some(layer) => {
        "no provider for {last} beneath layer {layer}: {@abridged()}"
      }
      :missing => "no provider for {last}: {@abridged()}"
      :circular => "{last} needs itself: {@abridged()}"
      :growing(limit) => "requests keep growing (max_growth is {limit}): {@abridged()}"
      :too_many(limit) => "too many requests (max_requests is {limit}): {@abridged()}"
    }
  }
}

fn Unresolved.summary_at(self, at: Int) -> Text { @chain[at].summary_in(@layers.get(at)) }

// The places on a chain from `start` up to, but not including, `end`.
data Span { start: Int, end: Int }

const nowhere = Span { start: 0, end: 0 }

fn Span.size(self) -> Int { @end - @start }

fn Span.has(self, at: Int) -> Bool { @start <= at < @end }

fn Unresolved.abridged(self) -> Text {
  var text = ""
  for done, span in @spans() {
    // An arrow, a summary and its layer take at most 228 bytes.
    invariant text.size <= 228 * done

    if done > 0 { text.add(" -> ") }
    text.add(if span.size() == 1 { @summary_at(span.start) } else { "({span.size()} more)" })
  }

  text
}

// Divides the chain into a span for each place that a message has to show, and one for each run
// between those.
fn Unresolved.spans(self) -> List<Span> {
  // The spans account for every place once, in order.
  claim result.size > 0 and result[0].start == 0 and result[result.size - 1].end == @chain.size
  claim every at in 1..result.size { result[at].start == result[at - 1].end }
  claim every span in result { 0 <= span.start < span.end <= @chain.size }

  // A cycle has the most: both ends, the place where it starts, and a run on each side of that.
  claim result.size <= opening_size + closing_size + 3

  cause = @cause()
  closing = @closing()
  var spans = List<Span>(), start = 0
  for at in 0..@chain.size {
    invariant if spans.last() is some(span) { span.end == start } else { start == 0 }

    // A run is only ended by the first place of the cause or the closing, so there are two at most.
    invariant start == at or not (at - 1 < opening_size or cause.has(at - 1) or closing.has(at - 1))
    invariant spans.size
      <= min(start, opening_size) + spans_for(cause, start) + spans_for(closing, start)

    if at < opening_size or cause.has(at) or closing.has(at) {
      if start < at { spans.push(Span { start, end: at }) }
      spans.push(Span { start: at, end: at + 1 })
      start = at + 1
    }
  }

  spans
}

// How many spans it takes to show these places as far as `end`, with the run that leads to them.
spec fn spans_for(shown: Span, end: Int) -> Int {
  if end <= shown.start { 0 } else { 1 + min(end, shown.end) - shown.start }
}

// The places that are likeliest to explain the failure. They may reach past the chain's ends.
fn Unresolved.cause(self) -> Span {
  match @reason {
    :missing => nowhere
    :circular => {
      first = @cycle_start()
      Span { start: first, end: first + 1 }
    }
    :growing(_) | :too_many(_) => {
      turn = @turn else return nowhere
      Span { start: turn - turn_margin, end: turn + turn_margin + 1 }
    }
  }
}

// Where the chain's last step first appears. Its request may come sooner, in another layer.
fn Unresolved.cycle_start(self) -> Size {
  end = @chain.size - 1
  for at, request in @chain {
    if request == @chain[end] and @layers.get(at) == @layers.get(end) { return at }
  }

  panic("the last step is on the chain")
}

// The places that are shown from the chain's end. They may reach past its start.
fn Unresolved.closing(self) -> Span {
  size = match @reason {
    :missing | :circular => closing_size
    :growing(_) | :too_many(_) => 1
  }

  Span { start: @chain.size - size, end: @chain.size }
}
