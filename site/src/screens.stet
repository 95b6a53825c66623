// Which of the page's screens is showing.

pub table Screen | label: Str {
  setup          | "Study"
  orders         | "Orders"
  sheets         | "Sheets"
  answer_key     | "Key"
}

pub var current = Screen.orders

pub fn show(screen: Screen) { @current = screen }
