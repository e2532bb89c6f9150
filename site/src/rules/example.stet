// The house that's shown to someone who hasn't entered their own yet.
import ./job { Job, Opening }
import ./length { inch }

pub const example_job = Job {
  openings: [
    Opening { id: 0, name: "Living room", width: 36 * inch, height: 48 * inch, quantity: 2 },
    Opening { id: 1, name: "Bedroom", width: 30 * inch, height: 38 * inch, quantity: 3 },
    Opening { id: 2, name: "Bathroom", width: 18 * inch, height: 24 * inch, quantity: 2 },
    Opening { id: 3, name: "Veranda", kind: :door, width: 72 * inch, height: 80 * inch },
  ],
}
