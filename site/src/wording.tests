expect advice_on(:gave_up)
  == "The hint gave up after 50,000 positions. There may still be a way through."
