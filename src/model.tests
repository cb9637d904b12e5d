// A slow, plain model of the whole report. It's written from the words of README.md, and calls none
// of the program's code. Its numbers are small, so that ties, early sends and gaps are all common.
pub type Small = Int where 0 <= it <= 30

pub data Request { sent: Small, took: Small }

// Each slot has a request, or none if it was never sent.
pub data Worker { is_scheduled: Bool, start: Small, interval: Small, slots: List<Request?> }
  where interval > 0, slots.size > 0

// Lists the requests backward, since their order mustn't matter.
pub fn Worker.trace_text(self) -> Text {
  var text = "unit ns\n"
  if @is_scheduled {
    text.add("schedule start={@start} interval={@interval} count={@slots.size}\n")
  }

  text.add("slot,sent,finished\n")
  for slot, used in reverse @slots {
    if used is some(request) {
      text.add("{slot},{request.sent},{request.sent + request.took}\n")
    }
  }

  text
}

// What some workers did, taken together.
data Totals { raw: List<Int> = [], corrected: List<Int> = [], unsent: Int = 0, early: Int = 0 }

fn totals_of(workers: [Worker]) -> Totals {
  var totals = Totals {}
  for worker in workers {
    for slot, used in worker.slots {
      if used is some(request) {
        due = if worker.is_scheduled { worker.start + slot * worker.interval } else { request.sent }
        totals.raw.push(request.took)
        totals.corrected.push(request.took + max(request.sent - due, 0))
        if request.sent < due { totals.early += 1 }
      } else if worker.is_scheduled {
        totals.unsent += 1
      }
    }
  }

  totals
}

// The shortest of the latencies within which enough of `total` requests finished.
fn percentile(latencies: [Int], total: Int, percent: Int) -> Text? {
  enough =
    latencies.filter(time => latencies.count(other => other <= time) * 100 >= percent * total)
  "{try enough.min()}"
}

fn notes(workers: [Worker]) -> List<Text> {
  totals = totals_of(workers)
  sent = "{totals.raw.size.with_noun("request")} sent"
  unscheduled = workers.filter(worker => not worker.is_scheduled)
  if unscheduled.size == workers.size {
    return ["{sent}.", "Not corrected: no schedule was declared, so latencies stay as measured."]
  }

  var lines: List<Text> = ["{sent}, {totals.unsent.with_commas()} scheduled but never sent."]
  if unscheduled.is_empty() {
    lines.push("Corrected: latencies run from when each request was due.")
  } else {
    requests = totals_of(unscheduled).raw.size.with_noun("request")
    traces = unscheduled.size.with_noun("trace")
    lines.push(
      "Partly corrected: no schedule was declared for {requests} in {traces}, pooled as measured."
    )
  }

  if totals.early > 0 {
    lines.push("Sent early, and so measured from the send: {totals.early.with_noun("request")}.")
  }

  lines
}

fn figures(workers: [Worker], percent: Int) -> List<Text> {
  Totals { raw, corrected, unsent, .. } = totals_of(workers)
  var headings = "percentile raw (ns)"
  var row = "p{percent} {percentile(raw, raw.size, percent) else "-"}"
  if workers.any(worker => worker.is_scheduled) {
    headings.add(" corrected (ns)")
    row.add(" {percentile(corrected, raw.size, percent) else "-"}")
  }

  if unsent > 0 {
    headings.add(" with unsent (ns)")
    row.add(" {percentile(corrected, raw.size + unsent, percent) else "never"}")
  }

  [headings, row]
}

fn section(title: Text, workers: [Worker], percent: Int) -> List<Text> {
  [title] + notes(workers) + [""] + figures(workers, percent)
}

// The report's lines, with single spaces between words. The traces are named w0, w1 and so on.
pub fn report(workers: [Worker], percent: Int) -> List<Text> {
  var blocks = List<List<Text>>()
  if workers.size > 1 {
    blocks.push(section("All {workers.size} traces, pooled", workers, percent))
  }

  for index, worker in workers { blocks.push(section("Trace w{index}", [worker], percent)) }
  if totals_of(workers).unsent > 0 {
    blocks.push([
      `A request that was never sent has no latency, so "raw" and "corrected" leave it out, and may`,
      `look too good. "with unsent" is "corrected" with each one counted as never finishing.`,
    ])
  }

  blocks.join([""])
}
