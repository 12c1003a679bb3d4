test judge {
  [:placed, :absent]             => :undo
  [:placed, :placed]             => :finish
  [:committed, :placed]          => :finish
  [:committed, :placed, :absent] => none
}
