test describe_refusal {
  0, :cuts_nothing(0) => "Cut 1 stays put, since it would have no bread to cut."
  1, :cuts_nothing(3) => "Cut 2 stays put, since cut 4 would have no bread to cut."
  0, :no_cut_left(2)  => "Cut 1 stays put, since your cuts would be used up before cut 3."
  2, :out_of_range    => "Cut 3 stays put, since its stroke can’t reach any further."
}
