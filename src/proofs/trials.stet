// Proves that no answer is lost when one mirror's trial stands for another's.
//
// Say that the true list is within reach of the second mirror. Going to it from the first, by way
// of the second, gives a ratio that agrees with the trial's at each of the summary's points. They
// also agree at each file that cancels, which makes more points than their degrees allow. So the
// trial's ratio has every true difference as a root, and the trial has already found them.
part of mirrors

spec fn Trial.is_sound(self, mine: [FileNumber], sent: Summary, capacity: Int) -> Bool {
  @from.is_sound(mine, capacity)
    and reconcile.joins(@fitted, @from.summary, sent)
    and not @fitted.top.is_zero()
    and not @fitted.bottom.is_zero()
    and @finding.is_conclusion(mine, sent, capacity)
    and every truth: List<FileNumber> {
      if is_within(@fitted.degree(), sent, truth, @from.files(mine)) {
        @finding.is_exactly(mine, truth)
      }
    }
}

spec fn Trials.are_sound(self, mine: [FileNumber], summaries: [Summary], capacity: Int) -> Bool {
  @latest.size == summaries.size and every i in 0..@latest.size {
    if @latest[i] is some(trial) { trial.is_sound(mine, summaries[i], capacity) }
  }
}

// The step takes each of these files out of the ratio.
spec fn cancel(files: [FileNumber], step: Differences, fitted: Ratio) -> Bool {
  files.all_distinct(file => file) and every file in files {
    (step.second_lacks.has(file) and fitted.top.has_root(file))
      or (step.first_lacks.has(file) and fitted.bottom.has_root(file))
  }
}

proof fn shared_value_cancels(top: Int, bottom: Int, first: Int, sent: Int, up: Int, down: Int) {
  require first > 0, sent > 0, sent % prime != 0, first * up == sent * down
  require congruent(top * (sent % prime), bottom * (first % prime))
  claim congruent(top * up, bottom * down)

  field.product_is_zero(sent, top * up - bottom * down)
}

// Gaining `up` and losing `down` turns `before` into `truth`, though a file may be in both.
proof fn route_meets_ratio(
  fitted: Ratio,
  first: Summary,
  sent: Summary,
  before: [FileNumber],
  truth: [FileNumber],
  up: [FileNumber],
  down: [FileNumber],
  index: Int,
) {
  require first.describes(before), sent.describes(truth), reconcile.joins(fitted, first, sent)
  require is_permutation(before + up, truth + down)
  require 0 <= index < sent.values.size <= first.values.size
  claim fitted.meets(Factored { top: down, bottom: up }, first_point + index)

  z = first_point + index
  summary.value_ignores_order(before + up, truth + down, z)
  summary.value_of_joined(before, up, z)
  summary.value_of_joined(truth, down, z)
  reconcile.value_is_product(up, z)
  reconcile.value_is_product(down, z)  // Likewise for the other side.
  shared_value_cancels(
    fitted.top.value(z),
    fitted.bottom.value(z),
    exact_value(before, z),
    exact_value(truth, z),
    exact_value(up, z),
    exact_value(down, z),
  )
}

proof fn ratio_covers_truth(
  fitted: Ratio,
  first: Summary,
  sent: Summary,
  before: [FileNumber],
  step: Differences,
  after: [FileNumber],
  truth: [FileNumber],
  canceled: [FileNumber],
) {
  require first.describes(before), sent.describes(truth), truth.all_distinct(file => file)
  require reconcile.joins(fitted, first, sent), sent.values.size <= first.values.size
  require not fitted.top.is_zero(), not fitted.bottom.is_zero()
  require leads_to(before, step, after), cancel(canceled, step, fitted)
  require fitted.top.degree() + step.first_lacks.size + not_in(truth, after).size
    < sent.values.size + canceled.size
  require fitted.bottom.degree() + step.second_lacks.size + not_in(after, truth).size
    < sent.values.size + canceled.size
  claim not_in(before, truth).size <= fitted.top.degree()
  claim not_in(truth, before).size <= fitted.bottom.degree()

  up = step.first_lacks + not_in(truth, after)
  down = step.second_lacks + not_in(after, truth)
  route = Factored { top: down, bottom: up }
  filled_lists_match(before, step, after)
  same_files_match(after + not_in(truth, after), truth + not_in(after, truth))
  prove is_permutation(before + up, truth + down)  // The two legs make one route.
  prove every index in 0..sent.values.size { fitted.meets(route, first_point + index) } by {
    route_meets_ratio(fitted, first, sent, before, truth, up, down, index)
  }

  prove every file in canceled { fitted.meets(route, file) } by {
    polynomial.product_vanishes_at_roots(up, u64(file))
    polynomial.product_vanishes_at_roots(down, u64(file))
    field.product_is_zero(fitted.top.value(file), polynomial.product_at(up, file))
    field.product_is_zero(fitted.bottom.value(file), polynomial.product_at(down, file))
  }

  points = range_list(first_point, first_point + sent.values.size) + canceled.map(file => Int(file))
  ratio.has_uncanceled_roots(fitted, route, points)
  polynomial.roots_are_few(fitted.top.coefficients, not_in(before, truth))
  polynomial.roots_are_few(fitted.bottom.coefficients, not_in(truth, before))
}
