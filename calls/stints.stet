// The steps by which `finish` and `offer_fixed_builder` keep a builder's stints up with its last
// offer. history.stet explains the rule, under "When a series counts".

part of dispatcher

fn Dispatcher.extend_stint_after_result(edit self, package: Name, builder: Name) {
  proved require @packages.has(package) and @roster.owner_of(builder) is not none

  if not @packages[package].history.was_built_twice_by(builder) { return }
  @begun_series.get_or_insert(builder, Set()).add(package)
  latest = @roster.last_offer(builder) else panic("no builder is ever removed")
  if latest.fixed.has_any() { @extend_stint(package, latest) }
}

fn Dispatcher.extend_stints_after_offer(edit self, offer: Offer) {
  if offer.fixed.has_any() and @begun_series.get(offer.builder.id) is some(names) {
    for name in names.keys() { @extend_stint(name, offer) }
  }
}

fn Dispatcher.extend_stint(edit self, package: Name, offer: Offer) {
  proved require @packages.has(package)

  @packages[package].extend_stint(offer)
  @queue.update(@packages, package)
}
