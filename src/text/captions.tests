test is_caption {
  "to sheet 2", :anywhere        => true
  "see", :anywhere               => true
  "See", :anywhere               => false
  "See", :near_mark              => true
  "from sheet one", :near_mark   => false
  "from sheet one", :beside_mark => true
  "from 1850", :beside_mark      => false
  "Page", :beside_mark           => false
}
