// Matches an upload's detections to the catalog's stars.
part of matches

// Fails if the detections have more than `max_candidates` candidates between them.
pub fn match_detections(
  detections: [Detection],
  radius: Radius,
  catalog: Catalog,
  max_candidates: Int,
) -> Matches {
  claim if succeeds { result.are_fresh_from(detections, radius, catalog) }

  candidates = find_candidates(detections, radius, catalog, max_candidates)
  suitors = find_suitors(candidates)
  all = List.filled_by(detections.size, i => Frozen.of(Match {
    detection: detections[i],
    candidates: Frozen.of(candidates[i]),
    is_clear: is_only_suitor(suitors, candidates, i),
  }))

  Matches {
    all,
    candidate_count: candidates.sum(found => found.size),
    last_choices: LastChoices(find_contested(suitors)),
  }
}

fn find_candidates(
  detections: [Detection],
  radius: Radius,
  catalog: Catalog,
  max_candidates: Int,
) -> List<Candidates> {
  claim if succeeds {
    result.size == detections.size and every i, found in result {
      found == catalog.search(Cone(detections[i].position, radius))
    }
  }

  var all = List<Candidates>(), total = 0
  for detection in detections {
    found = catalog.search(Cone(detection.position, radius))
    total += found.size
    if total > max_candidates {
      fail Rejection(:limit, "too many stars are near these detections, so try a smaller radius")
    }

    all.push(found)
  }

  all
}
