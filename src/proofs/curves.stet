// Counts the copies of a sample, from the number of times that its step appears.

part of curves

proof fn copies_corrected(
  sample: Sample,
  samples: [Sample],
  tolerance: Tolerance?,
  corrected: [Corrected],
) {
  require every each in corrected {
    is_whole_step(each.point.samples, each.point.condition, samples, tolerance)
  }

  claim corrected.sum(each => each.point.samples.count_of(sample))
    == times_corrected(sample, corrected)
      * kept_at(sample.condition(), samples, tolerance).count_of(sample)

  if corrected.last() is some(last) {
    copies_corrected(sample, samples, tolerance, corrected[..corrected.size - 1])
  }
}

proof fn copies_omitted(
  sample: Sample,
  samples: [Sample],
  tolerance: Tolerance?,
  omissions: [Omission],
) {
  require every each in omissions {
    is_whole_step(each.samples, each.condition, samples, tolerance)
  }

  claim omissions.sum(omission => omission.samples.count_of(sample))
    == times_omitted(sample, omissions)
      * kept_at(sample.condition(), samples, tolerance).count_of(sample)

  if omissions.last() is some(last) {
    copies_omitted(sample, samples, tolerance, omissions[..omissions.size - 1])
  }
}
