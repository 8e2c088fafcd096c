timing,days
infectious_before_positive,2
infectious_after_positive,10
infectious_from_exposure,3
infectious_through_exposure,7
quarantine,14
