test Refusal.text {
  :no_such_outlet("jar", [])             => "jar has no outlet, but you can tip it."
  :unmet_order(:too_few(:red, 0, 50), 1) => "That bin has 0 red, and the order needs 50."
  :unmet_order(:too_few(:red, 0, 50), 2) => "Those bins have 0 red, and the order needs 50."
  :unmet_order(:impure(:red, 7, 60), 1)  => "That bin is 7% red, and the order needs 60%."
  :unmet_order(:impure(:red, 7, 60), 2)  => "Those bins are 7% red, and the order needs 60%."
}
