// An arranged message's objects don't overlap, and each is read as one type.

part of arrangement

proof fn chain_counts_for_its_size(view: View, spots: [Spot], end: Int, count: Int, only: Int?) {
  require is_chain(view, spots, end), 0 <= count <= spots.size
  decreases count

  spec at = start_of(spots, count, end)
  claim counting.sum_of(spots[..count], only, spot => counting.object_size(view, spot)) <= at
  claim counting.object_count(view, spots[..count]) <= at

  if count > 0 {
    chain_counts_for_its_size(view, spots, end, count - 1, only)
    chain_has(view, spots, end, count - 1)
  }
}

proof fn tidy_table_has_no_extra_slots(view: View, spot: Spot) {
  require is_tidy(view, spot)
  claim counting.extra_size(view, counting.vtable_for(view, spot)) == 0

  if view.shape(spot) is :table(source) {
    fields_are_in_a_row(view.table_at(spot.at), spot.shape, source, source.members.size)
  }
}

proof fn arranged_objects_fit(view: View, spots: [Spot], only: Int?) {
  require is_arranged(view, spots)

  spec size = view.message.size
  spec objects = counting.objects(view)
  claim counting.total(view, only) <= size and counting.object_count(view, objects) <= size

  mentioned_are_targets(view, spots)

  counting.objects_are_least(view, spots)
  counting.vtables_are_those_of_objects(view)
  prove every i, spot in spots {
    counting.extra_size(view, counting.vtable_for(view, spot)) == 0
  } by {
    chain_has(view, spots, size, i)
    tidy_table_has_no_extra_slots(view, spot)
  }

  prove every vtable in counting.vtables(view) { counting.extra_size(view, vtable) == 0 }
  chain_counts_for_its_size(view, spots, size, spots.size, only)
  counting.some_add_up_to_less(objects, spots, spot => 1 + view.vtables(spot).size)
  counting.some_count_for_less(objects, spots, only, spot => counting.object_size(view, spot))
}

pub proof fn arranged_message_is_compact(view: View, spots: [Spot]) {
  require is_arranged(view, spots)
  claim counting.is_compact(view)

  arranged_objects_fit(view, spots, none)
}
