part of report

proof fn obstacle_stops(costs: Costs, cover: Cover, split: Split) {
  require every_split_overcharges(costs, cover.groups), adds_up(costs, split)
  claim not overcharges_nobody(costs, split)

  spec unlimited = AnySplit { shares: split.shares, parts_per_cent: split.parts_per_cent }
  prove splits_bill(costs, unlimited)
  prove overcharges_one_of(costs, unlimited, cover.groups)
}
