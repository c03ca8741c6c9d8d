// A day of waiting costs $150, and a day of credit is worth $4.
pub fn framing_lumber() -> Posting {
  Posting {
    title: "Framing lumber",
    site: "Alder Street, lot 4",
    lines: [
      Line { id: 1, material: "2×6 studs, 10 ft", quantity: "640" },
      Line { id: 2, material: "OSB sheathing", quantity: "210 sheets" },
    ],
    notes: "Bring a forklift.",
    formula: Formula {
      waiting_rate: 150,
      credit_rate: 4,
      max_delivery_days: 21,
      max_credit_days: 60,
    },
  }
}
