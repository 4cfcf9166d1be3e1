// Forecasts how each half would do with a read, and sends it where the policy says.
part of replay

// Sends the read to one half, or holds it if neither may serve it yet.
fn Replay.route_read(edit self, job: Job) {
  proved require job.request.operation == :read and @is_new(job)
  proved require not @can_share(job.request.span())

  // The queues that it's routed by hold nothing that's complete by now.
  proved require @is_done_until(@now)

  claim @has_dealt_with_only(job.request, old self)
  claim every span: Span { @must_wait(span) == (old self).must_wait(span) }
  claim if (old self).holds_only_what_it_must() { @holds_only_what_it_must() }
  claim @has_recorded_calls(old self)
  claim Halves.send.calls.size <= 1
  claim @completions_left() == (old self).completions_left()

  // It waits only if both halves owe a write that overlaps it.
  claim (Halves.send never called) == (old self).must_wait(job.request.span())
  claim before Halves.send(half, request) {
    request == job.request and (old self).is_best_half(half, job)
  }

  claim every half: Half {
    if (old self).is_best_half(half, job) { @turn == half.other() }
  }

  claim if Halves.send never called { @turn == old @turn }
  claim identical(@shares, old @shares)

  on_a = @forecast(:a, job)
  on_b = @forecast(:b, job)
  choice = @policy.choose(@turn, on_a, on_b)
  if read_log.is_on() { read_log.record_decision(@policy, job, choice, on_a, on_b) }

  if choice is some(half) {
    @side(half).send(half, job)
    @turn = half.other()
  } else {
    @waiting.hold(job.request.index)
    @held_reads += 1
  }
}

fn Replay.forecast(self, half: Half, job: Job) -> Forecast {
  proved require @is_new(job)
  claim result.is_up_to_date == not @side(half).queue.owes_write(job.request.span())
  claim result.queue_length == @side(half).queue.jobs.size
  claim result.head == @side(half).queue.predicted_head()
  claim result.cost == @cost_on(half, job)

  proof places_tell_overlaps(self, half)
  backlog = @side(half).queue
  head = backlog.predicted_head()
  Forecast {
    is_up_to_date: backlog.is_up_to_date(job.place),
    queue_length: backlog.jobs.size,
    head,
    cost: predicted_cost(@geometry, backlog.jobs.size, backlog.further_blocks, head, job.cylinder),
  }
}
