.new-case { max-width: 46rem }
.mismatch { display: grid; gap: .5rem; overflow-wrap: anywhere }
.mismatch p { margin: 0 }
