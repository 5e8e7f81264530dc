.new-case { max-width: 46rem }
