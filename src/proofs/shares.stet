// Steps for the promises in proved.stet about the size of a share. No promise is worded by them.
part of proved

proof fn a_common_factor_cancels(amount: Int, value: Int, weight: Int, whole: Int, factor: Int) {
  require factor > 0 and is_share(amount, value, weight * factor, whole * factor)
  claim is_share(amount, value, weight, whole)
}

proof fn a_share_is_within_the_value(amount: Int, value: Int, weight: Int, whole: Int) {
  claim if 0 <= weight <= whole and is_share(amount, value, weight, whole) {
    min(value, 0) <= amount <= max(value, 0)
  }
}
