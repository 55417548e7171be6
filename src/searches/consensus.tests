import vectors { vec3 }

const tolerance = Tolerance { forward: 10, left: 10, turn: 1 }

// Each vote is a robot, a dock and how far forward it stopped. Returns how far out each is left.
fn distances(votes: [(Size, Size, Int)]) -> List<F64> {
  poll = Poll {
    robot_count: Set.of(votes.map(it => it.0)).size,
    dock_count: Set.of(votes.map(it => it.1)).size,
    votes: votes.map(it => Vote {
      pairing: Pairing { robot: it.0, dock: it.1 },
      reading: vec3(F64(it.2), 0.0, 0.0),
    }),
  }

  consensus = Consensus.of(poll, tolerance)
  poll.votes.map(vote => consensus.distance(vote).x.round())
}

test "a stray stands out alone, even beside an offset" {
  expect distances([(0, 0, 0), (0, 1, 0), (0, 2, -700), (1, 0, 60), (1, 1, 60), (1, 2, 60)])
    == [0.0, 0.0, 700.0, 0.0, 0.0, 0.0]
}

test "a far-off dock isn't mistaken for the robot that used it most" {
  expect distances([(0, 0, 0), (1, 0, 0), (1, 1, -700), (1, 1, -700)]) == [0.0, 0.0, 0.0, 0.0]
}

test "a stray is found among far-off docks that have few stops" {
  votes: List<(Size, Size, Int)> = [
    (0, 0, -300),
    (0, 1, 0),
    (0, 2, -700),
    (1, 0, 0),
    (1, 1, 0),
    (1, 2, -700),
    (1, 0, 0),
  ]
  expect distances(votes) == [300.0, 0.0, 0.0, 0.0, 0.0, 0.0, 0.0]
}

test "an even split goes to the smaller offset, on top of any that's shared" {
  (shared, miss) = (each(0, 400), each(-700, 700))
  expect distances([(0, 0, shared), (1, 0, shared), (2, 0, shared + miss), (2, 0, shared)])
    == [0.0, 0.0, 700.0, 0.0]
}
