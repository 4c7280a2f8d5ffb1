pub table Screen | label: Str {
  findings       | "Findings"
  calls          | "Calls"
  packing        | "Packing"
}

pub var current = Screen.findings

pub fn show(screen: Screen) { @current = screen }
