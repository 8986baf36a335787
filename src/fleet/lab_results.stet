// Recording lab results. trace.stet follows the failures that stand, when a status is asked for.
part of fleet

// Each failed result stands until an overturn of its own. A pass undoes none of them.
fn Fleet.note_lab_result(edit self, load: Str, result: events.LabResult) {
  id = @find_load(load)
  match result {
    :passed => {}
    :failed => {
      earlier = @failed.get(id)?.count else 0
      @failed[id] = Standing { count: earlier + 1, latest: @failure_count }
      @failure_count += 1
    }
    :overturned => {
      edit standing = @failed.get(id) else fail Refusal.no_standing_failure(load)
      if standing.count > 1 { standing.count -= 1 } else { @failed.swap_remove(id) }
    }
  }
}
