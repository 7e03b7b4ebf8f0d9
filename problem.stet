// Why a request was refused. Groups and their members are numbered from 0.
pub type Problem =
  | negative_weight(MemberPosition)
  | total_too_large(Int)  // This group's weights add up to more than an Int holds.
  | too_few_entries(Int)  // It takes this many to give every positive weight an entry.
  | no_positive_weight    // Entries were asked for, and no member may have one.
  | tolerance_below_one   // Some member always gets at least its fair share.
  | table_too_large       // It would take more entries than an Int holds.
  | cap_below_one         // No block could have an entry.
  | cap_too_small(Int)    // Some group has this many positive weights, and none has more.
  | tolerance_beyond_cap  // Some group needs a larger block than the cap to be within it.

pub data MemberPosition { group: Int, member: Int }

pub Problem is Shown {
  fn text(self) -> Text {
    match self {
      :negative_weight(at) => "weight {at.member} of group {at.group} is negative"
      :total_too_large(group) => "the weights of group {group} add up to more than an Int holds"
      :too_few_entries(needed) =>
        "it takes {needed.with_noun("entry", "entries")} to give each positive weight one"
      :no_positive_weight => "there's no positive weight to give the entries to"
      :tolerance_below_one => "a tolerance is at least 1, so 5% too much is 105/100"
      :table_too_large => "the table would take more entries than an Int holds"
      :cap_below_one => "a cap on a block's entries is at least 1"
      :cap_too_small(needed) => "it takes a cap of {needed} to give each positive weight an entry"
      :tolerance_beyond_cap => "some group needs a larger block than the cap to meet the tolerance"
    }
  }
}
