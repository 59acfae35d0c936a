import fx


def refund(claim):
    return -fx.convert(claim.paid, claim.currency)


def estimate(claim):
    return fx.convert(claim.paid, claim.currency, cached=True)
