// The points and the surveyors that tests on several subjects begin with.
import server/scenarios { TestClient }
import ./requests { Sent, join, save, share }

pub const day = 24h
pub const thames = Sent { date: "2027-01-08", tags: ["bridge", "arch"] }
pub const medway = Sent { ..thames, project: "Medway" }

// A pin takes four bytes, which is the most that a character can.
fn padded(text: Str, size: Size) -> Text { text + "📍".repeat(size - text.size) }

pub fn point_of_size(text_size: Size, tag_size: Size, tag_count: Size) -> Sent {
  Sent {
    project: padded("Thames", text_size),
    name: padded("Pier", text_size),
    tags: List.filled_by(tag_count, n => padded("arch {n}", tag_size)),
  }
}

pub fn with_a_survey(name: Str) -> TestClient {
  surveyor = join(name)
  for point in [
    Sent { name: "a", project: "Thames", date: "2027-01-31", tags: ["bridge", "stone"] },
    Sent { name: "b", project: "Thames", date: "2027-02-01", tags: ["wall", "stone"] },
    Sent { name: "c", project: "Severn", date: "2027-02-01", tags: ["bridge"] },
    Sent { name: "d", project: "O'Neill 100%", date: "2026-12-25" },
  ] {
    _ = save(surveyor, point)
  }

  surveyor
}

pub const place_a = Sent { latitude_e7: 515_007_292, longitude_e7: -1_246_254, date: "2027-01-08" }
const place_b = Sent { ..place_a, latitude_e7: 515_008_000, longitude_e7: -1_245_000 }
pub const place_f = Sent { ..place_a, latitude_e7: 515_055_000, longitude_e7: -754_000 }

pub const site_tile = "/tiles/18/130981/87177/points"

// Returns Ann, Bo and Cy. Nothing is shared yet.
pub fn with_a_site() -> (TestClient, TestClient, TestClient) {
  (ann, bo, cy) = (join("ann"), join("bo"), join("cy"))
  _ = save(ann, Sent { ..place_a, tags: ["bridge"] })
  _ = save(ann, Sent { ..place_a, project: "Medway", tags: ["secret"] })
  _ = save(ann, Sent { ..place_b, project: "thames" })
  _ = save(bo, Sent { ..place_b, tags: ["kerb"] })
  _ = save(bo, place_f)
  (ann, bo, cy)
}

// Returns Ann, and Bo, who has no points and is given all of hers.
pub fn with_odd_spellings() -> (TestClient, TestClient) {
  (ann, bo) = (join("ann"), join("bo"))
  for point in [
    Sent { name: "Été", tags: ["Écluse"], date: "2027-01-08" },
    Sent { name: "été", tags: ["écluse"], date: "2027-01-09" },
    Sent { name: "A_1", date: "2027-01-10" },
    Sent { name: "ab1", tags: ["WALL"], date: "2027-01-11", latitude_e7: -1, longitude_e7: -1 },
  ] {
    _ = save(ann, point)
  }

  _ = share(ann, "Thames", "bo")
  (ann, bo)
}
