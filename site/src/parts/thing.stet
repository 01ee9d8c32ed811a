// A small picture of a lost thing. These are filled shapes, since its color is half the point.
import ../rules/records { Kind, Look }

// The outline, and the seams that are drawn over it.
table drawing(kind: Kind) -> (Literal, Literal) {
  :gloves     => (
    "M15 44v-9L7 25c-2-3 2-6 5-3l4 4V10c0-3.5 5-3.5 5 0v9h1V6c0-3.5 5-3.5 5 0v13h1V8c0-3.5 5-3.5 5 0v12h1v-7c0-3 4.5-3 4.5 0v15c0 3-1.5 5-2.5 7v9z",
    "M16 37h19M20 38v5M25.5 38v5M31 38v5",
  )
  :phone      => ("M16 3h16q4 0 4 4v34q0 4-4 4H16q-4 0-4-4V7q0-4 4-4z", "M21 7h6M20 41h8M17 22l9-8M17 29l13-12")
  :keys       => (
    "M15 4a11 11 0 1 0 4.5 21L38 44h6v-6l-3-1-1-4-4-1-1-4-9.5-9A11 11 0 0 0 15 4zM12 9a3 3 0 1 1 0 6a3 3 0 1 1 0-6z",
    "M23 24l16 16",
  )
  :wallet     => ("M8 11h32q4 0 4 4v20q0 4-4 4H8q-4 0-4-4V15q0-4 4-4z", "M43 21H33a4 4 0 0 0 0 8h10M9 16v18")
  :bag        => ("M9 17h6c0-18 18-18 18 0h6l3 27H6zM18 17h12c0-14-12-14-12 0z", "M16 28h16v10H16z")
  :umbrella   => (
    "M24 4c11 0 20 8 21 20q-5-4-10 0q-5-4-9.5-1v16c0 8-12 8-12 0h3c0 4 6 4 6 0V23q-5-3-9.5 1q-5-4-10 0C4 12 13 4 24 4z",
    "M24 5q-9 6-11 18M24 5q9 6 11 18",
  )
  :hat        => ("M21 13a5 5 0 1 1 6 0q12 2 13 18h2v11H6V31h2q1-16 13-18z", "M8 31h32M13 33v7M20 33v7M28 33v7M35 33v7")
  :scarf      => ("M9 7q15-6 30 0q3 6-2 10l2 22H29l-2-19h-3l-1 25H12l1-27Q6 14 9 7z", "M12 11q12 6 24 0M14 37h8M14 41h8M30 35h8")
  :glasses    => (
    "M2 17h17q5-2 10 0h17v4h-2c0 17-18 17-18 1q-2-1.5-4 0c0 16-18 16-18-1H2zM7 21c0 12 12 12 12 0zM29 21c0 12 12 12 12 0z",
    "M4 19h2M42 19h2",
  )
  :headphones => ("M5 27C5-2 43-2 43 27v12q0 4-4 4h-7V26h7C39 3 9 3 9 26h7v17H9q-4 0-4-4z", "M12 29v11M36 29v11")
  :book       => ("M13 4h26v40H13q-4 0-4-4V8q0-4 4-4z", "M15 5v32M38 37H14q-4 2 0 4h24M21 14h12M21 19h8")
  :toy        => (
    "M18 17C11-2 24-2 23 15h2c-1-17 12-17 5 2q7 6 0 13q6 4 5 10q4 5-3 5H16q-7 0-3-5q-1-6 5-10q-7-7 0-13z",
    "M20.5 22v1M27.5 22v1M23 26h2",
  )
  :other      => ("M24 4l18 9v22l-18 9l-18-9V13z", "M7 13l17 9l17-9M24 22v21")
}

// It's only a decoration, so put the thing's name beside it.
pub view Thing(look: Look, size: Int = 32) {
  (outline, seams) = drawing(look.kind)

  <svg
    class="thing {look.color.name}"
    viewBox="0 0 48 48"
    width={size}
    height={size}
    aria-hidden="true"
  >
    <path class="outline" d={outline}/>
    <path class="seams" d={seams}/>
  </svg>
}

// A thing's picture and its name, for a table's cell.
pub view What(look: Look) {
  <span class="what"><Thing look={look} size={22}/>{look.title()}</span>
}
