// With --share-reads, lets a read share the answer of the same read in flight.
part of replay

// Every read comes here when it arrives, and again if it's held and then released.
fn Replay.share_or_route(edit self, job: Job) {
  proved require job.request.operation == :read and @is_new(job)

  // Whatever it may share isn't complete by now.
  proved require @is_done_until(@now)

  claim @has_dealt_with_only(job.request, old self)
  claim if (old self).holds_only_what_it_must() { @holds_only_what_it_must() }
  claim @has_recorded_calls(old self)
  claim @completions_left() == (old self).completions_left()

  // It shares whenever it can, and then nothing is sent and nothing else changes.
  claim @shares.has(job.request.index) == (old self).can_share(job.request.span())
  claim if (old self).can_share(job.request.span()) {
    Halves.send never called and identical(self, Replay { ..old self, shares: @shares })
  }

  if @find_share(job) is some(share) {
    if read_log.is_on() { read_log.record_share(@policy, job.request, share) }
    @shares[job.request.index] = share
  } else {
    @route_read(job)
  }
}

// Looks for a queued read whose answer this one may share. If its half owes a write of any of
// these blocks, that write came after it, and its answer will be stale.
fn Replay.find_share(self, job: Job) -> Share? {
  proved require @is_new(job)
  claim (result is not none) == @can_share(job.request.span())
  claim if result is some(share) {
    share.at == @now
      and share.source < @ledger.size
      and @ledger[share.source].on(share.half) is none
      and @side(share.half).history.has_fresh_source(job.request.index, job.request.span(), share)
  }

  proof places_tell_overlaps(self, :a)
  proof places_tell_overlaps(self, :b)
  if not @shares_reads { return none }
  for half in Half.all {
    backlog = @side(half).queue
    if backlog.find_read(job.request.span()) is some(source) and backlog.is_up_to_date(job.place) {
      return Share { source, half, at: @now }
    }
  }

  none
}
