.new-case { max-width: 46rem }
.mismatch { display: grid; gap: .5rem }
.mismatch p { margin: 0 }
