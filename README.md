# Cutters Through the Regrinder

An HTTP service on Postgres that follows carbide cutters as sharpening makes them smaller.
