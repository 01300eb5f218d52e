// Counts the readings that are identical to a sample, from the number of times that its step
// appears.

part of curves

proof fn count_in_corrected(
  sample: Sample,
  samples: [Sample],
  tolerance: Tolerance?,
  corrected: [Corrected],
) {
  require every each in corrected {
    is_whole_step(each.point.samples, each.point.condition, samples, tolerance)
  }

  claim corrected.sum(each => each.point.samples.count_of(sample))
    == times_corrected(sample, corrected)
      * kept_at(sample.condition(), samples, tolerance).count_of(sample)

  if corrected.last() is some(last) {
    count_in_corrected(sample, samples, tolerance, corrected[..corrected.size - 1])
  }
}

proof fn count_in_omissions(
  sample: Sample,
  samples: [Sample],
  tolerance: Tolerance?,
  omissions: [Omission],
) {
  require every each in omissions {
    is_whole_step(each.samples, each.condition, samples, tolerance)
  }

  claim omissions.sum(omission => omission.samples.count_of(sample))
    == times_omitted(sample, omissions)
      * kept_at(sample.condition(), samples, tolerance).count_of(sample)

  if omissions.last() is some(last) {
    count_in_omissions(sample, samples, tolerance, omissions[..omissions.size - 1])
  }
}
