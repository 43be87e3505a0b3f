// The kinds of plant that the catalog is sorted into.
pub table Crop | label: Str {
  tomato       | "Tomato"
  pepper       | "Pepper"
  bean         | "Bean"
  pea          | "Pea"
  squash       | "Squash or melon"
  leaf         | "Leafy green"
  root         | "Root"
  grain        | "Corn or grain"
  herb         | "Herb"
  flower       | "Flower"
  other        | "Other"
}
