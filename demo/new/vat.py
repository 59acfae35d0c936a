import fx


def vat_due(sale):
    net = fx.convert(sale.net, source=sale.currency, rounding=fx.HALF_UP)
    return net * sale.vat_rate


def import_duty(shipment):
    value = fx.convert(
        shipment.value + shipment.freight, source="USD", rounding=fx.HALF_UP
    )
    return value * shipment.duty_rate


def is_over_threshold(turnover, currency):
    return fx.convert(turnover, source=currency, rounding=fx.HALF_UP) > 85_000
