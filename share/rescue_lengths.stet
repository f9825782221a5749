// How long a rescue round may last. It's counted from when the first round really closes, so
// closing early or an outage can't use it up.
pub table RescueLength | label: Str   | duration: Duration {
  hour                 | "An hour"    | 1h
  four_hours           | "Four hours" | 4h
  day                  | "A day"      | 24h
  three_days           | "Three days" | 72h
  week                 | "A week"     | 168h
}
