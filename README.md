# Heat Transfer Formula Chooser

An HTTP service that picks the empirical formula that applies to a heat transfer problem.
