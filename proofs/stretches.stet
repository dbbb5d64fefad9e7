// Lemmas for the claims in stretches.stet.

part of stretches

proof fn few_positions_are_uncertain(stretch: Stretch, distance: Int, low: Int, high: Int) {
  spec step = stretch.current_step.ratio()
  spec largest = stretch.corrections.largest

  require low >= high
    or (step.rounded(low) >= distance - largest and step.rounded(high - 1) < distance + largest)

  claim high - low <= stretch.uncertain_positions() and high - low <= 2 * largest

  steps.rounded_reaches(step, low, distance - largest)
  steps.rounded_reaches(step, high - 1, distance + largest)
}
