// What holds of each trace and its own section also holds of their totals, by induction.
part of report

proof fn workers_add_up(workers: [Latencies], traces: [Trace], range: Range) {
  require workers.size == traces.size
  require every index, trace in traces { measures(workers[index], trace, range) }
  claim workers.flat_map(worker => worker.raw)
    == traces.flat_map(trace => raw_latencies(trace, range))
  claim workers.flat_map(worker => worker.corrected)
    == traces.flat_map(trace => corrected_latencies(trace, range))
  claim workers.sum(worker => worker.never_sent)
    == traces.sum(trace => count_never_sent(trace, range))
  claim workers.sum(worker => worker.sent_early)
    == traces.sum(trace => count_sent_early(trace, range))
  claim workers.sum(worker => worker.outside.sent)
    == traces.sum(trace => count_sent_outside(trace, range))
  claim workers.sum(worker => worker.outside.never_sent)
    == traces.sum(trace => count_never_sent_outside(trace, range))

  if traces.size > 0 {
    workers_add_up(workers[..traces.size - 1], traces[..traces.size - 1], range)
  }
}

proof fn uncorrected_sections_add_up(sections: [Section], traces: [Trace], range: Range) {
  require sections.size == traces.size
  require every index, trace in traces {
    (sections[index].correction is :not_corrected) == (trace.schedule() is none)
      and sections[index].summary.sent == samples_in(trace, range).size
  }

  spec as_measured = sections.filter(section => section.correction is :not_corrected)
  spec unscheduled = traces.filter(trace => trace.schedule() is none)
  claim if unscheduled.size == traces.size {
    traces.sum(trace => count_never_sent(trace, range)) == 0
      and traces.sum(trace => count_never_sent_outside(trace, range)) == 0
  }

  claim as_measured.size == unscheduled.size
  claim as_measured.sum(section => section.summary.sent)
    == unscheduled.sum(trace => samples_in(trace, range).size)

  if traces.size > 0 {
    uncorrected_sections_add_up(sections[..traces.size - 1], traces[..traces.size - 1], range)
  }
}
